// Writes each letter, then its tone's number if it has one, then a bar if it ends a syllable.
fn shown(text: Str) -> Text {
  var output = ""
  for letter in parse(text) {
    output.push_char(Char(letter.ascii))
    if letter.tone is some(tone) { output.add("{tone.number}") }
    if letter.ends_syllable { output.add("|") }
  }

  output
}

test "every kind of apostrophe ends a syllable" {
  expect shown("xian") == "xian"
  expect shown(each("xi'an", "xi’an", "xi‘an", "xiʼan", "xi an", "xi-an", "'xi''an")) == "xi|an"
  expect shown("xi'") == "xi|"
}

test "a digit gives a tone and ends a syllable, and a mark only gives a tone" {
  expect shown("ni3hao3") == "ni3|hao3|"
  expect shown("nǐhǎo") == "ni3ha3o"
  expect shown("māmámǎmà") == "ma1ma2ma3ma4"
  expect shown(each("ma5", "ma0")) == "ma5|"
  expect shown("mǎ3") == "ma3|"
}

test "capitals, wide letters and separate accents are the same letters" {
  expect shown(each("NǏ", "ｎǐ", "ni\u{30c}")) == "ni3"
  expect shown("ｘｉ＇ａｎ１") == "xi|an1|"
}

test "ü can be written in three ways" {
  expect shown(each("nü3", "nv3", "nu:3", "nǚ'")) == "nv3|"
  expect shown("nu") == "nu"
  expect shown(each("qu", "qü", "qv")) == "qu"
}

test "plain text has just the letters, with v for ü" {
  expect plain_text(parse("Nǚ'ér2 qù")) == "nverqu"
}

test "what isn't pinyin is refused, so that no tone is ever dropped" {
  expect parse(each("", " ", "''")) fails :empty
  expect parse(each("你", "ni!", "hăo", ":", "a:", "u':", "ni\thao")) fails :unknown_symbol
  expect parse("ma6") fails :unknown_tone
  expect parse(each("3", "ma33", "ma'3", "ma´")) fails :stray_tone
  expect parse("mǎ4") fails :two_tones
}
