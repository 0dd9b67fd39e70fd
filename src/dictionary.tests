import codec
import ./encoder
import ./samples { Word, entries_from, entries_of, row_of }

// encoder.tests has this file's bytes.
fn sample() -> List<u8> {
  encoder.encode(entries_of(["好,hào,9", "好好,hǎo hǎo,2", "好,hǎo,1"]))
}

fn read_all(file: [u8]) -> List<Entry> { open(file).entries() }

// The sample with one byte changed and its checksum mended, as only a forger would.
fn forged(at: Int, byte: u8) -> List<u8> {
  var file = sample()
  file[at] = byte
  file.store_le32(8, crc.crc32(0, file[12..]))
  file
}

test "a dictionary gives back just the entries that it was built from" (generated: List<Word>) {
  entries = entries_from(generated)
  file = encoder.encode(entries)
  expect read_all(file).sorted_by(entry => entry.position) == entries
}

// Goes no further than the root's branches that have the third tone.
type OneDipping {}

OneDipping is Guide {
  fn step(self, depth: Int, syllable: Syllable) -> Int? {
    if depth == 0 and syllable.tone == :dipping { 1 } else { none }
  }
}

test "a search passes by the branches that it's told to" {
  file = sample()
  found = open(file).search(0, OneDipping {})
  expect found.map(entry => row_of(entry)) == ["好,hǎo,1"]
}

test "a file that an earlier version wrote with a tone on an r still opens" {
  hex =
    "8950494e59494e01 0f7f6e8e 02000000 6e610000000005 72000000000003 02000000 3f510000 ea540000"
      + "0100 00000000 0000 36000000 0100 00000000 0100 42000000"
      + "0000 01000000 01000000 00000000 01000000 00000000"
  file = codec.from_hex(hex.replace(" ", "")) else panic("it's hex")
  expect read_all(file).map(entry => row_of(entry)) == ["哪儿,na ř,1"]
}

test "another kind of file is refused" {
  expect open(each("", "word,pinyin,lesson\n")) fails :not_dictionary
  expect open(forged(7, 2)) fails :other_version
}

test "a file that's cut short, added to or changed in any bit is refused" {
  file = sample()
  for size in 7..file.size { expect open(file[..size]) fails :damaged }
  expect open(file + [0]) fails :damaged
  for at in 8..file.size {
    for bit in 0..8 {
      var changed = copy file
      changed[at] ^= u8(1) << bit
      expect open(changed) fails :damaged
    }
  }
}

test "a forged file is refused where it breaks the format" {
  (at, byte) = each<(Int, u8)>(
    (15, 255),  // More syllables than the file could hold.
    (16, 'v'),  // A syllable that Mandarin lacks.
    (22, 6),    // A sixth tone.
    (37, 1),    // A character that Unicode lacks.
    (40, 1),    // A word in the root.
    (44, 2),    // A syllable that isn't in the table.
    (46, 38),   // A branch that leads back to the root.
    (52, 56),   // Two branches that lead to one node.
    (53, 1),    // A branch that leads out of the file.
    (64, 102),  // A branch that leads into another subtree.
    (76, 1),    // A character that isn't in the pool.
  )
  file = forged(at, byte)
  expect read_all(file) fails :damaged
}
