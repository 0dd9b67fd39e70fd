// Writes each letter as letters.tests does, and then its punctuation.
fn sentence_in(text: Str) -> Text {
  sentence = parse(text)
  var output = ""
  for at, letter in sentence.letters {
    output.add(letters.shown_letter(letter))
    if sentence.punctuation[at] is some(mark) { output.push_char(mark) }
  }

  output
}

test "punctuation is a break, and is kept in its Chinese form" {
  expect sentence_in(each("a,b.c?d!", "a，b。c？d！", "Ａ , B．c ?d!")) == "a|，b|。c|？d|！"
  expect sentence_in("Nǐ hǎo, nu:3? ' ") == "ni3|ha3o|，nv3|？"
  expect sentence_in("a!xi'an") == "a|！xi|an"
}

test "punctuation needs a letter since the start, and since the last punctuation" {
  expect parse(
    each(",ni", " '。ni", "nihao,,ni", "ni?!", "ni. -，hao", "ni…")
  ) fails StrayPunctuation {}
}

test "what a lookup refuses is refused, and no tone reaches back across punctuation" {
  expect parse(each("", " ", "?")) fails letters.NotPinyin.empty
  expect parse(each("你，", "ni、hao", "ni;", "nu,:")) fails letters.NotPinyin.unknown_symbol
  expect parse(each("ma,3", "ma.\u{304}")) fails letters.NotPinyin.stray_tone
}
