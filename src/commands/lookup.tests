// `pinyin lookup`, run on a simulated machine.
import server/scenarios { CommandResult, read_file_bytes, run_command, write_file }
import ../main {
  exported_class, practice_class, printed, r_class, refused, sentence_class, two_terms, with_class,
}

test "a lookup prints the words that are learned, best first" with scenarios {
  with_class(two_terms, () => {
    expect run_command("lookup class.dict xian --lesson 2")
      == printed("1  先    xiān   lesson 2  complete\n2  西安  xī ān  lesson 2  complete\n")
    expect run_command(`lookup class.dict "xi'an" -l 2`)
      == printed("1  西安  xī ān  lesson 2  complete\n")
    expect run_command("lookup class.dict nh -l 1")
      == printed("1  你好  nǐ hǎo  lesson 1  initials\n")
    expect run_command("lookup class.dict ma -l 2")
      == printed("1  妈  mā  lesson 1  complete\n2  吗  ma  lesson 1  complete\n")
    expect run_command("lookup class.dict mǎ -l 3") == printed("1  马  mǎ  lesson 3  complete\n")
    expect run_command("lookup class.dict hao -l 4") == printed("1  好  hǎo  lesson 1  complete\n")
  })
}

test "a lookup that finds nothing exits with 1" with scenarios {
  with_class(two_terms, () => {
    expect run_command("lookup class.dict ma3 -l 2")
      == CommandResult { exit_code: 1, stderr: "pinyin: no word up to lesson 2 fits ma3\n" }
  })
}

test "a lookup can have a tone digit after the r of 儿" with scenarios {
  with_class(r_class, () => {
    expect run_command("lookup class.dict nar3 -l 2")
      == printed("1  哪儿  nǎr  lesson 1  complete\n")
    expect run_command("lookup class.dict nr3 -l 2")
      == printed("1  哪儿  nǎr  lesson 1  initials\n")
    expect run_command("lookup class.dict nar4 -l 2")
      == printed("1  那儿  nàr    lesson 1  complete\n2  纳入  nà rù  lesson 2  initials\n")
    expect run_command(`lookup class.dict "na'r4" -l 2`)
      == printed("1  纳入  nà rù  lesson 2  initials\n")
    expect run_command("lookup class.dict ydr3 -l 2")
      == printed("1  一点儿  yì diǎnr  lesson 2  initials\n")
    expect run_command("lookup class.dict nǎr4 -l 2").exit_code == 1
    expect run_command("lookup class.dict er4 -l 2") == printed("1  二  èr  lesson 1  complete\n")
  })
}

test "a lookup can have capitals, wide letters and u: for ü" with scenarios {
  with_class(exported_class, () => {
    expect run_command("lookup class.dict ＮU:3 -l 3") == printed("1  女  nǚ  lesson 2  complete\n")
  })
}

test "the first and the last lesson that there can be are kept apart from the rest" with scenarios {
  with_class(two_terms, () => {
    write_file("ends.csv", "word,pinyin,lesson\n马,mǎ,4294967295\n吗,ma,65536\n妈,mā,0\n")
    expect run_command("build ends.csv -o ends.dict").exit_code == 0
    expect run_command("lookup ends.dict ma -l 0") == printed("1  妈  mā  lesson 0  complete\n")
    for (lesson, count) in [(65535, 1), (65536, 2), (4294967294, 2), (4294967295, 3)] {
      expect run_command("lookup ends.dict ma -l {lesson}").stdout.lines().size == count
    }

    expect run_command("lookup ends.dict ma -l 4294967296").exit_code == 2
  })
}

test "a lookup puts the lesson in focus first, but not a word that it repeats" with scenarios {
  with_class(practice_class, () => {
    expect run_command("lookup class.dict zuo --lesson 4 --focus 3") == printed(
      "1  坐  zuò  lesson 3  complete\n"
        + "2  做  zuò  lesson 1  complete\n"
        + "3  座  zuò  lesson 4  complete\n"
    )
    expect run_command("lookup class.dict zh --lesson 4 --focus 3") == printed(
      "1  中    zhōng    lesson 3  initials\n"
        + "2  最后  zuì hòu  lesson 3  initials\n"
        + "3  这    zhè      lesson 1  initials\n"
        + "4  住    zhù      lesson 2  initials\n"
    )
  })
}

test "a complete spelling comes before an initial from the lesson in focus" with scenarios {
  with_class(exported_class, () => {
    expect run_command("lookup class.dict e --lesson 3 --focus 1")
      == printed("1  饿  è   lesson 3  complete\n2  二  èr  lesson 1  initials\n")
  })
}

test "a focus on a lesson that has no word to offer changes nothing in a lookup" with scenarios {
  with_class(practice_class, () => {
    expect run_command("lookup class.dict zuo --lesson 4 --focus 2") == printed(
      "1  做  zuò  lesson 1  complete\n"
        + "2  坐  zuò  lesson 3  complete\n"
        + "3  座  zuò  lesson 4  complete\n"
    )
    for typed in ["zuo", "zuo3"] {
      for focus in [0, 4, 4294967295] {
        expect run_command("lookup class.dict {typed} -l 3 --focus {focus}")
          == run_command("lookup class.dict {typed} -l 3")
      }
    }
  })
}

test "a lookup offers only single words, and refuses punctuation and a limit" with scenarios {
  with_class(sentence_class, () => {
    expect run_command("lookup class.dict nihao -l 5").exit_code == 1
    expect run_command("lookup class.dict ni? -l 5").exit_code == 2
    expect run_command("lookup class.dict ni -l 5 --limit 1").exit_code == 2
  })
}

test "a lookup needs pinyin, a lesson and a sound dictionary" with scenarios {
  with_class(two_terms, () => {
    expect run_command("lookup class.dict 好 -l 1")
      == refused("\"好\" has something other than letters, tones and apostrophes")
    expect run_command("lookup class.dict mǎ4 -l 1")
      == refused("\"mǎ4\" has two tones on one syllable")
    expect run_command("lookup class.dict '' -l 1") == refused("\"\" has no letters")
    expect run_command("lookup class.dict ma").exit_code == 2
    expect run_command("lookup class.dict ma --lesson=-1").exit_code == 2
    expect run_command("lookup one.csv ma -l 1") == refused("one.csv isn't a pinyin dictionary")

    file = read_file_bytes("class.dict") else panic("it was built")
    write_file("cut.dict", file[..file.size - 1])
    expect run_command("lookup cut.dict ma -l 1") == refused("cut.dict is damaged: build it again")
  })
}
