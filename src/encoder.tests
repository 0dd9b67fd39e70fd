import codec
import ./samples { entries_of }

test "the format, worked by hand" {
  file = encode(entries_of(["好,hào,9", "好好,hǎo hǎo,2", "好,hǎo,1"]))
  expected = [
    "02000000 68616f000000 03 68616f000000 04",  // At 12, the table: hao3 and hao4.
    "01000000 7d590000",  // At 30, the pool: 好, just once.
    "0200 00000000 0000 38000000 0100 66000000",  // At 38, the root, with branches to 56 and 102.
    "0100 01000000 0000 50000000 01000000 02000000 00000000",  // At 56, hao3, with one to 80.
    "0000 01000000 02000000 01000000 00000000 00000000",  // At 80, hao3 hao3.
    "0000 01000000 09000000 00000000 00000000",  // At 102, hao4.
  ]
  expect codec.hex(file[..8]) == "8950494e59494e01"
  expect file.le32(8) == crc.crc32(0, file[12..])
  expect codec.hex(file[12..]) == expected.join("").replace(" ", "")
}

test "with no words, there's just a root" {
  expect encode([])[12..] == List.filled(4 + 4 + 6, u8(0))
}
