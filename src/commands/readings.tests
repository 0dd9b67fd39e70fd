// `pinyin readings`, run on a simulated machine.
import server/scenarios { CommandResult, run_command, write_file }
import ../main { Class, exported_class, printed, refused, two_terms, with_class }

test "a character's readings are listed in the order they're taught" with scenarios {
  with_class(two_terms, () => {
    expect run_command("readings class.dict 好 -l 4")
      == printed("hǎo  lesson 1  你好 好\nhào  lesson 4  爱好\n")
    expect run_command("readings class.dict 好 -l 3") == printed("hǎo  lesson 1  你好 好\n")
    expect run_command("readings class.dict 马 -l 2")
      == CommandResult { exit_code: 1, stderr: "pinyin: no word up to lesson 2 has 马\n" }
    expect run_command("readings class.dict 你好 -l 2") == refused("\"你好\" isn't one character")
    expect run_command("readings one.csv 好 -l 1") == refused("one.csv isn't a pinyin dictionary")
  })
}

test "a reading counts from its earliest lesson, even if that's in a later list" with scenarios {
  with_class(exported_class, () => {
    expect run_command("readings class.dict 行 --lesson 4")
      == printed("xíng  lesson 2  行 不行\nháng  lesson 4  银行\n")
  })
}

const copied_words = """
  word,pinyin,lesson,note
  好,hǎo3,1,"good
  well"
  二,èr4,1,
  中文,zhōng1wén2,2,Chinese: the language
  西安,xī'an1,3,
  窗\u{2f3e},chuānghu,3,"window, pane"
  戶口,hùkǒu,3,traditional
  """

const copied_class = Class {
  lists: [("words.csv", copied_words), ("next.csv", "word,pinyin,lesson\n")],
  wrote: "6 words in 344 bytes",
}

test "the radical U+2F3E counts as 户, in lists and in readings, and 戶 stays 戶" with scenarios {
  with_class(copied_class, () => {
    for character in ["户", "\u{2f3e}"] {
      expect run_command("readings class.dict {character} --lesson 3")
        == printed("hu  lesson 3  窗户\n")
    }

    expect run_command("readings class.dict 戶 --lesson 3") == printed("hù  lesson 3  戶口\n")
  })
}

const list_with_radicals = """
  word,pinyin,lesson
  \u{2fc8}色,huángsè,3
  \u{2fad}年,qīngnián,3
  窗\u{2f3e},chuānghu,3
  黃河,Huáng Hé,3
  戶口,hùkǒu,3
  靑山,qīngshān,4
  """

test "the radicals U+2FC8 and U+2FAD count as 黄 and 青, and 黃 and 靑 stay" with scenarios {
  with_class(two_terms, () => {
    write_file("words.csv", list_with_radicals)
    expect run_command("build words.csv --out class.dict").exit_code == 0
    expect run_command(`phrase class.dict "huangse chuanghu, qingnian hukou, huanghe" --lesson 3`)
      == printed(
        "1  黄色窗户，青年戶口，黃河  "
          + "huáng sè chuāng hu qīng nián hù kǒu huáng hé  lesson 3  complete\n"
      )
    for (character, row) in [
      ("黄", "huáng  lesson 3  黄色"),
      ("\u{2fc8}", "huáng  lesson 3  黄色"),
      ("黃", "huáng  lesson 3  黃河"),
      ("青", "qīng  lesson 3  青年"),
      ("\u{2fad}", "qīng  lesson 3  青年"),
      ("靑", "qīng  lesson 4  靑山"),
    ] {
      expect run_command("readings class.dict {character} --lesson 4") == printed("{row}\n")
    }
  })
}
