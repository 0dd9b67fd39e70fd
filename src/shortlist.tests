import ./samples { entries_of }

fn kept_words(entries: [Entry], text: Str, count: Size) -> Text {
  of(entries, letters.parse(text), count).map(entry => entry.word()).join(" ")
}

test "only the first few are kept of the words that the letters can't tell apart" {
  entries =
    entries_of(["三,sān,1", "是,shì,1", "十,shí,1", "上,shàng,1", "山,shān,1", "三十,sānshí,1"])
  expect kept_words(entries, "ss", 2) == "三 是 三十"
  expect kept_words(entries, "ss", 1) == "三 三十"
  expect kept_words(entries, "ssh", 1) == "三 是 三十"
  expect kept_words(entries, "ss2", 1) == "三 十 三十"
  expect kept_words(entries, "sshan", 1) == "三 是 上 山 三十"
}

test "the r of 儿 is told from an r that an old dictionary stores with a tone" {
  suffix = entries_of(["儿,r,1"])[0]
  toned = Syllable.of("r", :level) else panic("r is a spelling")
  expect kept_words([Entry { ..suffix, reading: [toned] }, suffix], "nar3", 1) == "儿 儿"
}
