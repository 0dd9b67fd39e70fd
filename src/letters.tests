// Writes the letter, then its tone's number if it has one, then a bar if it ends a syllable.
pub fn shown_letter(letter: Letter) -> Text {
  tone = if letter.tone is some(written) { "{written.number}" } else { "" }
  "{Char(letter.ascii)}{tone}" + if letter.ends_syllable { "|" } else { "" }
}

fn letters_in(text: Str) -> Text { parse(text).map(shown_letter).join("") }

test "every kind of apostrophe ends a syllable" {
  expect letters_in("xian") == "xian"
  expect letters_in(each("xi'an", "xi’an", "xi‘an", "xiʼan", "xi an", "xi-an", "'xi''an"))
    == "xi|an"
  expect letters_in("xi'") == "xi|"
}

test "a digit gives a tone and ends a syllable, and a mark only gives a tone" {
  expect letters_in("ni3hao3") == "ni3|hao3|"
  expect letters_in("nǐhǎo") == "ni3ha3o"
  expect letters_in("māmámǎmà") == "ma1ma2ma3ma4"
  expect letters_in(each("ma5", "ma0")) == "ma5|"
  expect letters_in("mǎ3") == "ma3|"
}

test "capitals, wide letters and separate accents are the same letters" {
  expect letters_in(each("NǏ", "ｎǐ", "ni\u{30c}")) == "ni3"
  expect letters_in("ｘｉ＇ａｎ１") == "xi|an1|"
}

test "ü can be written in three ways" {
  expect letters_in(each("nü3", "nv3", "nu:3", "nǚ'")) == "nv3|"
  expect letters_in("nu") == "nu"
  expect letters_in(each("qu", "qü", "qv")) == "qu"
}

test "plain text has just the letters, with v for ü" {
  expect plain_text(parse("Nǚ'ér2 qù")) == "nverqu"
}

test "what isn't pinyin is refused, so that no tone is ever dropped" {
  expect parse(each("", " ", "''")) fails :empty
  expect parse(each("你", "ni!", "hăo", ":", "a:", "u':", "ni\thao")) fails :unknown_symbol
  expect parse("ma6") fails :unknown_tone
  expect parse(each("3", "ma33", "ma'3", "ma´")) fails :stray_tone
  expect parse("mǎ4") fails :two_tones
}
