import ./samples { row_of }

fn rows_in(text: Str) -> List<Text> {
  var entries = List<Entry>()
  expect read_into(edit entries, text) == []
  entries.map(entry => row_of(entry))
}

fn mistakes_in(text: Str) -> List<Text> {
  var entries = List<Entry>()
  read_into(edit entries, text).map(mistake => "{mistake.line}: {mistake.message}")
}

test "a list can be saved in any of a spreadsheet's ways" {
  text = each(
    "word,pinyin,lesson\n你好,nǐ hǎo,1\n",
    "\u{feff}Word,Pinyin,Lesson\r\n\"你好\",\"ni3 hao3\",1\r\n,,\r\n",
    "word;pinyin;lesson\n\n你好\u{3000}; nǐhǎo ;01",
    "lesson\tswahili\tpinyin\tword\n1\thabari, jambo\tnǐhǎo\t你好\n",
  )
  expect rows_in(text) == ["你好,nǐ hǎo,1"]
}

test "positions go on from one list to the next" {
  var entries = List<Entry>()
  for _ in 0..2 {
    expect read_into(edit entries, "word,pinyin,lesson\n一,yī,1\n〇,líng,0") == []
  }

  expect entries.map(entry => entry.position) == [0, 1, 2, 3]
}

test "every bad row is reported with its line" {
  text = """
    word,pinyin,lesson
    你好,nǐ,1
    好,hǎo,1

    hello,hǎo,1
    你好,ni hao,1
    好,hao7,1
    好,hǎo,-1
    好,hǎo,4294967296
    好,hǎo
    ,hǎo,1
    好,"hǎo,1
    """
  expect mistakes_in(text) == [
    "2: 你好 has 2 characters, but nǐ has 1 syllable",
    "5: the word \"hello\" has something other than Chinese characters",
    "6: the pinyin \"ni hao\" has no tones: if they're all neutral, write 5 after each syllable",
    "7: the pinyin \"hao7\" has a digit that isn't a tone: use 1 to 4, or 5 for the neutral tone",
    "8: the lesson \"-1\" isn't a whole number from 0 to 4294967295",
    "9: the lesson \"4294967296\" isn't a whole number from 0 to 4294967295",
    "10: the lesson is missing",
    "11: the word is missing",
    "12: a quote isn't closed",
  ]
}

test "a list needs its header" {
  expect mistakes_in("") == ["1: the list is empty"]
  expect mistakes_in("好,hǎo,1\n")
    == ["1: the first row has to name the columns word, pinyin and lesson"]
  expect mistakes_in("word,pinyin,lesson,Lesson\n") == ["1: more than one column is named lesson"]
  expect rows_in("word,pinyin,lesson\n") == []
}
