import ./listed_pinyin { parse_reading }

test "marks go where a textbook puts them" {
  expect with_marks(parse_reading("hao3 xie4 gou3 duo1 liu4 gui4 lv4 nve4 ma5 ng2 hm4"))
    == "hǎo xiè gǒu duō liù guì lǜ nüè ma ńg hm̀"
  expect with_marks(parse_reading("yi4 dian3 r5")) == "yì diǎnr"
}
