// `pinyin build`, run on a simulated machine.
import server/scenarios {
  CommandResult, check_all_or_nothing, read_file, read_file_bytes, run_command, write_file,
}
import ../layout
import ../main {
  added_words, exported_class, first_term, printed, r_class, refused, two_terms, with_class,
  write_lists,
}
import ../samples { mend_short_row }

// Lists that are built.

test "a list can have a tone digit after the r of 儿" with scenarios {
  with_class(r_class, () => {
    for typed in ["nǎr", "na3r"] {
      expect run_command("lookup class.dict {typed} -l 2")
        == printed("1  哪儿  nǎr  lesson 1  complete\n")
    }

    expect run_command("lookup class.dict na5r -l 2").exit_code == 1
    expect run_command("readings class.dict 哪 -l 2") == printed("nǎ  lesson 1  哪儿\n")
    expect run_command("readings class.dict 儿 -l 2") == printed("r  lesson 1  哪儿 那儿 一点儿\n")
  })
}

const tabs_and_quotes = "\"word\"\t\"pinyin\"\tnote\tlesson\n"
  + "你\tnǐ\t\"you\" (informal)\t1\n"
  + "高\tgāo\t5\" tall\t2\n"
  + "好\thǎo\t\"\t9\n"
  + "\"很\"\t\"hěn\"\t\"\t1\n"

test "quotes in a tab-separated list's notes are plain text" with scenarios {
  with_class(two_terms, () => {
    write_file("words.tsv", tabs_and_quotes)
    expect run_command("build words.tsv --out class.dict")
      == printed("wrote 4 words in 166 bytes\n")
    expect run_command("lookup class.dict h --lesson 8")
      == printed("1  很  hěn  lesson 1  initials\n")
  })
}

test "a list with only a header is fine beside one that has words" with scenarios {
  with_class(two_terms, () => {
    write_file("next.csv", "word,pinyin,lesson\n,,\n")
    expect run_command("build next.csv next.csv --out new.dict").exit_code == 2
    expect read_file_bytes("new.dict") is none
    expect run_command("build next.csv one.csv two.tsv next.csv --out new.dict").exit_code == 0
    expect read_file_bytes("new.dict") == read_file_bytes("class.dict")
  })
}

// Lists that are refused.

// Expects a build to name just these mistakes, and neither to replace a dictionary nor to make one.
fn expect_mistakes(lists: [(Text, Text)], mistakes: [Str]) {
  count = mistakes.size.with_noun("mistake", "mistakes")
  stderr = "{mistakes.join("\n")}\npinyin: found {count}, so nothing was written\n"
  with_class(two_terms, () => {
    before = read_file_bytes("class.dict")
    names = write_lists(lists)
    for out in ["class.dict", "new.dict"] {
      expect run_command("build {names} --out {out}") == CommandResult { exit_code: 2, stderr }
    }

    expect read_file_bytes("class.dict") == before
    expect read_file_bytes("new.dict") is none
  })
}

const mend_long_row =
  "remove any extra cell, put quotes around a cell that has a comma, or give each row its own line"

test "a list's mistakes stop the build, even beside a good list" with scenarios {
  list = "word,pinyin,lesson\n你好,nǐ,1\n好,hǎo,one\n"
  expect_mistakes(
    [("bad.csv", list), ("one.csv", first_term)],
    [
      "bad.csv:2: 你好 has 2 characters, but nǐ has 1 syllable",
      "bad.csv:3: the lesson \"one\" isn't a whole number from 0 to 4294967295",
    ],
  )
}

test "each bad row is one mistake, named by its line, and blank lines count" with scenarios {
  list = """

    ,,
    word,pinyin,lesson
    好,hao7,soon,extra
    hello,hǎo,1
    是,shì,0
    你好,ni hao,1
    好,hǎo,-1
    """
  no_tones = "has no tones: if they're all neutral, write 5 after each syllable"
  expect_mistakes(
    [("bad.csv", list)],
    [
      "bad.csv:4: the row has 4 cells, but the header has 3: {mend_long_row}",
      "bad.csv:5: the word \"hello\" has something other than Chinese characters",
      "bad.csv:7: the pinyin \"ni hao\" {no_tones}",
      "bad.csv:8: the lesson \"-1\" isn't a whole number from 0 to 4294967295",
    ],
  )
}

test "a row that gives two tones, or gives the r of 儿 its own, is a mistake" with scenarios {
  list = """
    word,pinyin,lesson
    哪儿,nǎr4,1
    哪儿,nǎr3,1
    哪儿,na r3,1
    哪儿,na3 r5,1
    哪儿,na3r2,1
    """
  toned_r = "gives a tone to the r of 儿, which is always neutral"
  expect_mistakes(
    [("bad.csv", list)],
    [
      "bad.csv:2: the pinyin \"nǎr4\" has two tones on one syllable, and the tones differ",
      "bad.csv:4: the pinyin \"na r3\" {toned_r}",
      "bad.csv:6: the pinyin \"na3r2\" {toned_r}",
    ],
  )
}

test "a digit is the tone of the syllable that it ends, whatever marks that has" with scenarios {
  list = """
    word,pinyin,lesson
    西安,xīan1,1
    好,hǎo4,1
    你好,hǎo3,1
    可爱,kěai4,1
    西安,xīān1,1
    那儿,nàr4,1
    """
  expect_mistakes(
    [("words.csv", list)],
    [
      "words.csv:2: 西安 has 2 characters, but xiān has 1 syllable",
      "words.csv:3: the pinyin \"hǎo4\" has two tones on one syllable, and the tones differ",
      "words.csv:4: 你好 has 2 characters, but hǎo has 1 syllable",
    ],
  )
}

test "a row with more or fewer cells than its header is a mistake in every list" with scenarios {
  lists: List<(Text, Text)> = [
    (
      "a.csv",
      "lesson,word,english,pinyin\n1,人,person, man,rén\n1,我,\"I, me\",wǒ\n1,好,good,hǎo,hào\n",
    ),
    ("b.csv", "word,pinyin,lesson,meaning\n好,hǎo,1,good很,hěn,1,very\n\n是,shì,2,\n"),
    ("c.csv", "word,pinyin,lesson\n他,tā,1,\n她,tā,1\n"),
    ("d.tsv", "lesson\tword\tpinyin\tenglish\n1\t你\tyou\n1\t吗\tma\t\n"),
  ]
  expect_mistakes(lists, [
    "a.csv:2: the row has 5 cells, but the header has 4: {mend_long_row}",
    "a.csv:4: the row has 5 cells, but the header has 4: {mend_long_row}",
    "b.csv:2: the row has 7 cells, but the header has 4: {mend_long_row}",
    "c.csv:2: the row has 4 cells, but the header has 3: {mend_long_row}",
    "d.tsv:2: the row has 3 cells, but the header has 4: {mend_short_row}",
  ])
}

test "a missing cell doesn't teach a word early" with scenarios {
  list = """
    word,pinyin,english,lesson,page
    好,hǎo,9,1
    是,shì,be,2,14

    千,qiān,thousand,7,30,new
    """
  expect_mistakes(
    [("words.csv", list)],
    [
      "words.csv:2: the row has 4 cells, but the header has 5: {mend_short_row}",
      "words.csv:5: the row has 6 cells, but the header has 5: {mend_long_row}",
    ],
  )
}

test "a row can't leave out its note, or have a comma in it without quotes" with scenarios {
  list = """
    word,pinyin,lesson,note
    好,hǎo3,1,"good
    well"
    二,èr4,1
    中文,zhōng1wén2,2,Chinese, the language
    西安,xī'an1,3,
    窗\u{2f3e},chuānghu,3,"window, pane"
    戶口,hùkǒu,3,traditional
    """
  expect_mistakes(
    [("words.csv", list)],
    [
      "words.csv:4: the row has 3 cells, but the header has 4: {mend_short_row}",
      "words.csv:5: the row has 5 cells, but the header has 4: {mend_long_row}",
    ],
  )
}

test "ditto marks don't hide a row that has a mistake of its own" with scenarios {
  list = """
    word,pinyin,note,lesson
    好,hǎo,",9
    妈妈,mama,",1
    是,shì,be,2
    """
  advice = "remove any stray quote, or put the note on one line"
  expect_mistakes(
    [("words.csv", list)],
    ["words.csv:2: a cell's quotes may take in another row: {advice}"],
  )
}

test "a list with only a header doesn't wipe the dictionary" with scenarios {
  with_class(two_terms, () => {
    before = read_file_bytes("class.dict")
    write_file("next.csv", "word,pinyin,lesson\n")
    expect run_command("build next.csv --out class.dict")
      == refused("the lists have no words, so nothing was written")
    expect read_file_bytes("class.dict") == before
  })
}

test "a build that can't read its lists says why, and leaves the old dictionary" with scenarios {
  with_class(two_terms, () => {
    before = read_file_bytes("class.dict")
    write_file("gbk.csv", [0xba, 0xc3])
    expect run_command("build gbk.csv -o class.dict")
      == refused("gbk.csv isn't UTF-8 text: save it as \"CSV UTF-8\"")
    expect run_command("build one.csv gone.csv -o class.dict")
      == refused("gone.csv: no such file or folder")
    expect run_command("build -o class.dict").exit_code == 2
    expect read_file_bytes("class.dict") == before
  })
}

// What a build may replace.

test "a build replaces a dictionary or an empty file, and never a word list" with scenarios {
  with_class(two_terms, () => {
    write_file("empty", "")
    expect run_command("build one.csv -o class.dict").exit_code == 0
    expect run_command("build one.csv -o empty").exit_code == 0
    expect read_file_bytes("class.dict") == read_file_bytes("empty")
    for arguments in ["build one.csv -o one.csv", "build -o one.csv two.tsv"] {
      expect run_command(arguments)
        == refused("one.csv isn't a pinyin dictionary, so it won't be replaced")
    }

    expect read_file("one.csv") == first_term
  })
}

test "a list that's named as --out by mistake is left as it was" with scenarios {
  with_class(exported_class, () => {
    expect run_command("build a.csv --out b.tsv")
      == refused("b.tsv isn't a pinyin dictionary, so it won't be replaced")
    expect read_file("b.tsv") == added_words
    expect run_command("lookup b.tsv e --lesson 3") == refused("b.tsv isn't a pinyin dictionary")
  })
}

test "a build doesn't replace a file that's only the start of a dictionary's magic" with scenarios {
  with_class(two_terms, () => {
    contents = concat([layout.magic[..each(1, 6)], each("", "x, and more")])
    write_file("notes", contents)
    expect run_command("build one.csv -o notes")
      == refused("notes isn't a pinyin dictionary, so it won't be replaced")
    expect read_file_bytes("notes") == contents
  })
}

test "whatever fails, the dictionary is the old one or the new one" with scenarios {
  with_class(two_terms, () => check_all_or_nothing("build one.csv -o class.dict"))
}
