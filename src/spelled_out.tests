fn is_spelled_out(text: Str) -> Bool { from_each_letter(letters.parse(text))[0] }

test "letters are spelled out if any cut makes syllables of them all, whatever their tones" {
  expect is_spelled_out(each("wohenmang", "wan", "dangu", "zhuang", "nv'e", "xīǎn", "ha3o"))
  expect not is_spelled_out(each("wohenm", "w'a'n", "zh", "ma'ng", "h3ao", "na3r", "lue'i"))
}

test "a syllable that's spelled out can end in one r, if no break or digit comes before it" {
  for spelling in spellings {
    plain = Text(spelling.utf8_lossy())
    for ending in ["r", "r3", "r'ma", "rma"] {
      expect (plain, is_spelled_out(plain + ending)) == (plain, is_spelled_out(plain))
    }

    for ending in ["'r", "3r", " r", "rrr"] {
      expect (plain, is_spelled_out(plain + ending)) == (plain, false)
    }
  }

  expect is_spelled_out(each("nar", "nǎr", "nař", "err"))
  expect not is_spelled_out(each("narr", "rna", "nar'r"))
}

test "only the syllables with no vowel don't count as spelled out" {
  left_out =
    spellings.keys().map(each => Text(each.utf8_lossy())).filter(each => not is_spelled_out(each))
  expect left_out == ["hm", "hng", "m", "n", "ng", "r"]
}

test "each rest of the letters is spelled out or not by itself, and an empty one is" {
  expect from_each_letter(letters.parse("xmang")) == [false, true, true, false, false, true]
}
