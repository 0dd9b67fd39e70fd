// Writes each letter, then its tone's number, a bar if it ends a syllable, and its punctuation.
fn shown(text: Str) -> Text {
  sentence = parse(text)
  var output = ""
  for at, letter in sentence.letters {
    output.push_char(Char(letter.ascii))
    if letter.tone is some(tone) { output.add("{tone.number}") }
    if letter.ends_syllable { output.add("|") }
    if sentence.punctuation[at] is some(mark) { output.push_char(mark) }
  }

  output
}

test "punctuation is a break, and is kept in its Chinese form" {
  expect shown(each("a,b.c?d!", "a，b。c？d！", "Ａ , B．c ?d!")) == "a|，b|。c|？d|！"
  expect shown("Nǐ hǎo, nu:3? ' ") == "ni3|ha3o|，nv3|？"
  expect shown("a!xi'an") == "a|！xi|an"
}

test "punctuation needs a letter since the start, and since the last punctuation" {
  expect parse(
    each(",ni", " '。ni", "nihao,,ni", "ni?!", "ni. -，hao", "ni…")
  ) fails StrayPunctuation {}
}

test "what a lookup refuses is refused, and no tone reaches back across punctuation" {
  expect parse(each("", " ", "?")) fails letters.NotPinyin.empty
  expect parse(each("你，", "ni、hao", "ni;", "nu,:")) fails letters.NotPinyin.unknown_symbol
  expect parse(each("ma,3", "ma.\u{304}")) fails letters.NotPinyin.stray_tone
}
