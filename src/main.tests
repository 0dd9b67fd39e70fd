// These tests run the real main on a simulated machine.
import server/scenarios {
  CommandResult, check_all_or_nothing, check_concurrent, read_file, read_file_bytes, run_command,
  write_file,
}
import ./samples { mend_short_row }

const first_term = """
  word,pinyin,lesson
  你好,nǐ hǎo,1
  好,hǎo,1
  妈,mā,1
  吗,ma,1
  先,xiān,2
  西安,Xī'ān,2
  """

const second_term = "lesson\tword\tpinyin\n3\t马\tma3\n4\t爱好\tai4hao4\n4\t好\thao3\n"

// A class's word lists, each with its file's name, and what a build says that it wrote from them.
data Class { lists: List<(Text, Text)>, wrote: Text }

const two_terms = Class {
  lists: [("one.csv", first_term), ("two.tsv", second_term)],
  wrote: "8 words in 372 bytes",
}

// Runs a test's commands on a machine that has the class's lists, and class.dict built from them.
fn with_class(class: Class, scene: fn()) {
  scenarios.run(main, autostart: false, () => {
    expect run_command("build {write_lists(class.lists)} --out class.dict")
      == printed("wrote {class.wrote}\n")
    scene()
  })
}

// Returns the files' names, as they're given to `build`.
fn write_lists(lists: [(Text, Text)]) -> Text {
  for (name, text) in lists { write_file("./{name}", text) }
  lists.map(list => Text(list.0)).join(" ")
}

fn printed(stdout: Str) -> CommandResult { CommandResult { stdout } }

fn refused(message: Str) -> CommandResult {
  CommandResult { exit_code: 2, stderr: "pinyin: {message}\n" }
}

test "a lookup prints the words that are learned, best first" with scenarios {
  with_class(two_terms, () => {
    expect run_command("lookup class.dict xian --lesson 2")
      == printed("1  先    xiān   lesson 2  complete\n2  西安  xī ān  lesson 2  complete\n")
    expect run_command(`lookup class.dict "xi'an" -l 2`)
      == printed("1  西安  xī ān  lesson 2  complete\n")
    expect run_command("lookup class.dict nh -l 1")
      == printed("1  你好  nǐ hǎo  lesson 1  initials\n")
    expect run_command("lookup class.dict ma -l 2")
      == printed("1  妈  mā  lesson 1  complete\n2  吗  ma  lesson 1  complete\n")
    expect run_command("lookup class.dict mǎ -l 3") == printed("1  马  mǎ  lesson 3  complete\n")
    expect run_command("lookup class.dict hao -l 4") == printed("1  好  hǎo  lesson 1  complete\n")
  })
}

test "a lookup that finds nothing exits with 1" with scenarios {
  with_class(two_terms, () => {
    expect run_command("lookup class.dict ma3 -l 2")
      == CommandResult { exit_code: 1, stderr: "pinyin: no word up to lesson 2 fits ma3\n" }
  })
}

test "a lookup needs pinyin, a lesson and a sound dictionary" with scenarios {
  with_class(two_terms, () => {
    expect run_command("lookup class.dict 好 -l 1")
      == refused("\"好\" has something other than letters, tones and apostrophes")
    expect run_command("lookup class.dict mǎ4 -l 1")
      == refused("\"mǎ4\" has two tones on one syllable")
    expect run_command("lookup class.dict '' -l 1") == refused("\"\" has no letters")
    expect run_command("lookup class.dict ma").exit_code == 2
    expect run_command("lookup class.dict ma --lesson=-1").exit_code == 2
    expect run_command("lookup one.csv ma -l 1") == refused("one.csv isn't a pinyin dictionary")

    file = read_file_bytes("class.dict") else panic("it was built")
    write_file("cut.dict", file[..file.size - 1])
    expect run_command("lookup cut.dict ma -l 1") == refused("cut.dict is damaged: build it again")
  })
}

test "a character's readings are listed in the order they're taught" with scenarios {
  with_class(two_terms, () => {
    expect run_command("readings class.dict 好 -l 4")
      == printed("hǎo  lesson 1  你好 好\nhào  lesson 4  爱好\n")
    expect run_command("readings class.dict 好 -l 3") == printed("hǎo  lesson 1  你好 好\n")
    expect run_command("readings class.dict 马 -l 2")
      == CommandResult { exit_code: 1, stderr: "pinyin: no word up to lesson 2 has 马\n" }
    expect run_command("readings class.dict 你好 -l 2") == refused("\"你好\" isn't one character")
    expect run_command("readings one.csv 好 -l 1") == refused("one.csv isn't a pinyin dictionary")
  })
}

const words_with_r = """
  word,pinyin,lesson
  哪儿,nar3,1
  那儿,nàr,1
  一点儿,yi4dianr3,2
  纳入,na4ru4,2
  二,er4,1
  """

const r_class = Class { lists: [("words.csv", words_with_r)], wrote: "5 words in 295 bytes" }

test "a list can have a tone digit after the r of 儿" with scenarios {
  with_class(r_class, () => {
    for typed in ["nǎr", "na3r"] {
      expect run_command("lookup class.dict {typed} -l 2")
        == printed("1  哪儿  nǎr  lesson 1  complete\n")
    }

    expect run_command("lookup class.dict na5r -l 2").exit_code == 1
    expect run_command("readings class.dict 哪 -l 2") == printed("nǎ  lesson 1  哪儿\n")
    expect run_command("readings class.dict 儿 -l 2") == printed("r  lesson 1  哪儿 那儿 一点儿\n")
  })
}

test "a lookup can have a tone digit after the r of 儿" with scenarios {
  with_class(r_class, () => {
    expect run_command("lookup class.dict nar3 -l 2")
      == printed("1  哪儿  nǎr  lesson 1  complete\n")
    expect run_command("lookup class.dict nr3 -l 2")
      == printed("1  哪儿  nǎr  lesson 1  initials\n")
    expect run_command("lookup class.dict nar4 -l 2")
      == printed("1  那儿  nàr    lesson 1  complete\n2  纳入  nà rù  lesson 2  initials\n")
    expect run_command(`lookup class.dict "na'r4" -l 2`)
      == printed("1  纳入  nà rù  lesson 2  initials\n")
    expect run_command("lookup class.dict ydr3 -l 2")
      == printed("1  一点儿  yì diǎnr  lesson 2  initials\n")
    expect run_command("lookup class.dict nǎr4 -l 2").exit_code == 1
    expect run_command("lookup class.dict er4 -l 2") == printed("1  二  èr  lesson 1  complete\n")
  })
}

test "a row that gives two tones, or gives the r of 儿 its own, is a mistake" with scenarios {
  list = """
    word,pinyin,lesson
    哪儿,nǎr4,1
    哪儿,nǎr3,1
    哪儿,na r3,1
    哪儿,na3 r5,1
    哪儿,na3r2,1
    """
  toned_r = "gives a tone to the r of 儿, which is always neutral"
  with_class(
    two_terms,
    () => expect_mistakes(
      [("bad.csv", list)],
      [
        "bad.csv:2: the pinyin \"nǎr4\" has two tones on one syllable, and the tones differ",
        "bad.csv:4: the pinyin \"na r3\" {toned_r}",
        "bad.csv:6: the pinyin \"na3r2\" {toned_r}",
      ],
    ),
  )
}

const sentence_words = """
  word,pinyin,lesson
  十,shí,2
  我,wǒ,1
  你,nǐ,1
  好,hǎo,1
  是,shì,1
  吗,ma,1
  很,hěn,2
  她,tā,2
  他,tā,2
  中国,Zhōngguó,2
  国,guó,2
  人,rén,2
  学生,xuésheng,3
  在,zài,3
  那儿,nàr,3
  哪儿,nǎr,3
  西安,Xī'ān,3
  先,xiān,2
  去,qù,3
  中国人,Zhōngguórén,4
  忙,máng,5
  """

const sentence_class = Class {
  lists: [("words.csv", sentence_words)],
  wrote: "21 words in 852 bytes",
}

fn stuck(lesson: Int, rest: Str) -> CommandResult {
  stderr = "pinyin: no phrase up to lesson {lesson} fits: stuck at \"{rest}\"\n"
  CommandResult { exit_code: 1, stderr }
}

test "learned words are put together into phrases, best first" with scenarios {
  with_class(sentence_class, () => {
    expect run_command(`phrase class.dict "ta shi zhong guo ren" --lesson 4`) == printed(
      "1  她是中国人  tā shì zhōng guó rén  lesson 4  complete\n"
        + "2  她十中国人  tā shí zhōng guó rén  lesson 4  complete\n"
        + "3  他是中国人  tā shì zhōng guó rén  lesson 4  complete\n"
        + "4  他十中国人  tā shí zhōng guó rén  lesson 4  complete\n"
    )
    expect run_command("phrase class.dict zhongguoren -l 3")
      == printed("1  中国人  zhōng guó rén  lesson 2  complete\n")
    expect run_command(`phrase class.dict "Nǐ hǎo, ni zai nar3?" --lesson 3`)
      == printed("1  你好，你在哪儿？  nǐ hǎo nǐ zài nǎr  lesson 3  complete\n")
    expect run_command(`phrase class.dict "woxianquxi'an" --lesson 3`) == printed(
      "1  我先去西安    wǒ xiān qù xī ān   lesson 3  complete\n"
        + "2  我西安去西安  wǒ xī ān qù xī ān  lesson 3  complete\n"
    )
  })
}

test "a limit that cuts off phrases says so, and is 10 unless it's given" with scenarios {
  with_class(sentence_class, () => {
    expect run_command("phrase class.dict wshxs --lesson 3 --limit 3") == CommandResult {
      stdout: "1  我是学生  wǒ shì xué sheng  lesson 3  initials\n"
        + "2  我十学生  wǒ shí xué sheng  lesson 3  initials\n"
        + "3  我是先是  wǒ shì xiān shì   lesson 2  initials\n",
      stderr: "pinyin: more phrases fit than the 3 shown\n",
    }

    for (option, count) in [
      ("", 10),
      ("--limit 15", 15),
      ("--limit 16", 16),
      ("--limit 1000", 16),
    ] {
      answer = run_command("phrase class.dict tatatata -l 2 {option}")
      expect answer.exit_code == 0 and answer.stdout.lines().size == count
      expect answer.stderr.is_empty() == (count == 16)
    }
  })
}

test "with no phrase to offer, the student is shown where to look" with scenarios {
  with_class(sentence_class, () => {
    expect run_command("phrase class.dict wohenmang --lesson 4") == stuck(4, "mang")
    expect run_command(`phrase class.dict "wo zai zhong,guo" --lesson 3`) == stuck(3, "zhongguo")
    expect run_command(`phrase class.dict "Tā shì NǙ'ér2, ma?" -l 3`) == stuck(3, "nverma")
    expect run_command("phrase class.dict nihao -l 0") == stuck(0, "nihao")
  })
}

test "a phrase needs pinyin, a lesson, a limit in range and a sound dictionary" with scenarios {
  with_class(sentence_class, () => {
    expect run_command("phrase class.dict nihao,,ni --lesson 1")
      == refused("\"nihao,,ni\" has punctuation that doesn't follow a word")
    expect run_command("phrase class.dict mǎ4 -l 1")
      == refused("\"mǎ4\" has two tones on one syllable")
    for options in ["", "-l 1 --limit 0", "-l 1 --limit 1001"] {
      expect run_command("phrase class.dict nihao {options}").exit_code == 2
    }

    expect run_command("phrase words.csv ma -l 1") == refused("words.csv isn't a pinyin dictionary")
    file = read_file_bytes("class.dict") else panic("it was built")
    write_file("cut.dict", file[..file.size - 1])
    expect run_command("phrase cut.dict ma -l 1") == refused("cut.dict is damaged: build it again")
  })
}

test "a lookup still offers only single words, and refuses punctuation and a limit" with scenarios {
  with_class(sentence_class, () => {
    expect run_command("lookup class.dict nihao -l 5").exit_code == 1
    expect run_command("lookup class.dict ni? -l 5").exit_code == 2
    expect run_command("lookup class.dict ni -l 5 --limit 1").exit_code == 2
  })
}

test "the words of a later lesson change nothing that a phrase prints" with scenarios {
  with_class(sentence_class, () => {
    // These come first in the lists, repeat learned words, and spell what the learned ones can't.
    write_file(
      "later.csv",
      "word,pinyin,lesson\n他,tā,9\n你好,nǐ hǎo,9\n儿,r,9\n嗯,n,9\n很忙,hěn máng,9\n中,zhōng,9\n",
    )
    expect run_command("build later.csv words.csv -o later.dict").exit_code == 0
    for typed in ["ta", "nihao", "nihaor", "n", "wohenmang", "zhong,guo", "nihao --limit 1"] {
      expect run_command("phrase later.dict {typed} -l 4")
        == run_command("phrase class.dict {typed} -l 4")
    }
  })
}

const beginners_words = """
  word,pinyin,lesson
  我,wǒ,1
  爱,ài,1
  你,nǐ,1
  去,qù,1
  哪,nǎ,1
  人,rén,1
  好,hǎo3,1
  先,xiān,1
  西安,xī'an1,2
  嗯,ǹ,3
  哪儿,nǎr,3
  """

const beginners = Class { lists: [("words.csv", beginners_words)], wrote: "11 words in 442 bytes" }

test "a word with the r of 儿 that isn't learned yet doesn't turn into initials" with scenarios {
  with_class(beginners, () => {
    expect run_command(`phrase class.dict "ni qu nar" --lesson 2`) == stuck(2, "nar")
    expect run_command(`phrase class.dict "ni qu nar" --lesson 3`)
      == printed("1  你去哪儿  nǐ qù nǎr  lesson 3  complete\n")
    expect run_command(`phrase class.dict "ni qu na'r" --lesson 2`) == printed(
      "1  你去哪人    nǐ qù nǎ rén     lesson 1  initials\n"
        + "2  你去你爱人  nǐ qù nǐ ài rén  lesson 1  initials\n"
        + "3  你去哪爱人  nǐ qù nǎ ài rén  lesson 1  initials\n"
    )
  })
}

test "learning 嗯 doesn't take away the phrases that have n as an initial" with scenarios {
  with_class(beginners, () => {
    expect run_command("phrase class.dict woain --lesson 3") == printed(
      "1  我爱嗯  wǒ ài ǹ   lesson 3  complete\n"
        + "2  我爱你  wǒ ài nǐ  lesson 1  initials\n"
        + "3  我爱哪  wǒ ài nǎ  lesson 1  initials\n"
    )
  })
}

test "two letters with tone marks never fit the same syllable" with scenarios {
  with_class(beginners, () => {
    for typed in ["xīān", "xīān1", "xi1an1"] {
      expect run_command("lookup class.dict {typed} --lesson 2")
        == printed("1  西安  xī ān  lesson 2  complete\n")
    }

    for typed in ["xiān", "xīan"] {
      expect run_command("lookup class.dict {typed} --lesson 2")
        == printed("1  先    xiān   lesson 1  complete\n2  西安  xī ān  lesson 2  complete\n")
    }

    expect run_command("lookup class.dict hǎǒ --lesson 2")
      == CommandResult { exit_code: 1, stderr: "pinyin: no word up to lesson 2 fits hǎǒ\n" }
    expect run_command("phrase class.dict hǎǒ --lesson 2") == stuck(2, "hao")
    expect run_command("lookup class.dict nǎř --lesson 3")
      == printed("1  哪儿  nǎr  lesson 3  complete\n")
    expect run_command(`phrase class.dict "hǎo3, wǒ xiān qù xīān" --lesson 2`) == printed(
      "1  好，我先去西安    hǎo wǒ xiān qù xī ān   lesson 2  complete\n"
        + "2  好，我西安去西安  hǎo wǒ xī ān qù xī ān  lesson 2  complete\n"
    )
  })
}

const practice_words = """
  word,pinyin,lesson
  我,wǒ,1
  你,nǐ,1
  好,hǎo,1
  你好,nǐhǎo,1
  几,jǐ,1
  这,zhè,1
  车,chē,1
  做,zuò,1
  住,zhù,2
  号,hào,2
  做,zuò,3
  最后,zuìhòu,3
  坐,zuò,3
  中,zhōng,3
  座,zuò,4
  """

const practice_class = Class {
  lists: [("words.csv", practice_words)],
  wrote: "14 words in 498 bytes",
}

test "a lookup puts the lesson in focus first, but not a word that it repeats" with scenarios {
  with_class(practice_class, () => {
    expect run_command("lookup class.dict zuo --lesson 4 --focus 3") == printed(
      "1  坐  zuò  lesson 3  complete\n"
        + "2  做  zuò  lesson 1  complete\n"
        + "3  座  zuò  lesson 4  complete\n"
    )
    expect run_command("lookup class.dict zh --lesson 4 --focus 3") == printed(
      "1  中    zhōng    lesson 3  initials\n"
        + "2  最后  zuì hòu  lesson 3  initials\n"
        + "3  这    zhè      lesson 1  initials\n"
        + "4  住    zhù      lesson 2  initials\n"
    )
  })
}

test "a focus on a lesson that has no word to offer changes nothing in a lookup" with scenarios {
  with_class(practice_class, () => {
    expect run_command("lookup class.dict zuo --lesson 4 --focus 2") == printed(
      "1  做  zuò  lesson 1  complete\n"
        + "2  坐  zuò  lesson 3  complete\n"
        + "3  座  zuò  lesson 4  complete\n"
    )
    for typed in ["zuo", "zuo3"] {
      for focus in [0, 4, 4294967295] {
        expect run_command("lookup class.dict {typed} -l 3 --focus {focus}")
          == run_command("lookup class.dict {typed} -l 3")
      }
    }
  })
}

test "a phrase prefers the lesson in focus, and a limit takes the best by that" with scenarios {
  with_class(practice_class, () => {
    expect run_command("phrase class.dict wozuoche --lesson 4 --focus 3 --limit 1")
      == CommandResult {
        stdout: "1  我坐车  wǒ zuò chē  lesson 3  complete\n",
        stderr: "pinyin: more phrases fit than the 1 shown\n",
      }

    expect run_command(`phrase class.dict "nihao, ji hao?" --lesson 2 --focus 2`) == printed(
      "1  你好，几号？  nǐ hǎo jǐ hào  lesson 2  complete\n"
        + "2  你好，几好？  nǐ hǎo jǐ hǎo  lesson 1  complete\n"
        + "3  你号，几号？  nǐ hào jǐ hào  lesson 2  complete\n"
        + "4  你号，几好？  nǐ hào jǐ hǎo  lesson 2  complete\n"
    )
  })
}

test "a focus on a lesson that has no word to offer changes nothing in a phrase" with scenarios {
  with_class(practice_class, () => {
    for typed in ["wozuoche", "wozuoche --limit 1", "wozuofan"] {
      for focus in [0, 2, 4, 4294967295] {
        expect run_command("phrase class.dict {typed} -l 3 --focus {focus}")
          == run_command("phrase class.dict {typed} -l 3")
      }
    }
  })
}

// Expects a command to describe --focus, to read it as it does --lesson, and to need --lesson
// still.
fn expect_focus_option(command: Str) {
  expect run_command("{command} --help").stdout.contains("--focus N")
  for mistake in ["new", "''", "-1", "3.0", "3,4", "4294967296", ""] {
    answer = run_command("{command} class.dict zuo --lesson 4 --focus {mistake}")
    expect answer.exit_code == 2 and answer.stdout.is_empty()
  }

  for written in ["03", "+3", "' 3'", "0x3", "３"] {
    expect run_command("{command} class.dict zuo --lesson 4 --focus {written}").exit_code
      == run_command("{command} class.dict zuo --lesson {written}").exit_code
  }

  expect run_command("{command} class.dict zuo --focus 3").exit_code == 2
}

test "a focus is written as a lesson is, and readings takes none" with scenarios {
  with_class(practice_class, () => {
    expect_focus_option("lookup")
    expect_focus_option("phrase")
    answer = run_command("readings class.dict 坐 --lesson 4 --focus 3")
    expect answer.exit_code == 2 and answer.stdout.is_empty()
  })
}

// Expects a build to name just these mistakes, and neither to replace class.dict nor to make a
// file.
fn expect_mistakes(lists: [(Text, Text)], mistakes: [Str]) {
  before = read_file_bytes("class.dict")
  names = write_lists(lists)
  count = mistakes.size.with_noun("mistake", "mistakes")
  stderr = "{mistakes.join("\n")}\npinyin: found {count}, so nothing was written\n"
  for out in ["class.dict", "new.dict"] {
    expect run_command("build {names} --out {out}") == CommandResult { exit_code: 2, stderr }
  }

  expect read_file_bytes("class.dict") == before
  expect read_file_bytes("new.dict") is none
}

const mend_long_row =
  "remove any extra cell, put quotes around a cell that has a comma, or give each row its own line"

test "a missing cell doesn't teach a word early" with scenarios {
  list = """
    word,pinyin,english,lesson,page
    好,hǎo,9,1
    是,shì,be,2,14

    千,qiān,thousand,7,30,new
    """
  with_class(
    two_terms,
    () => expect_mistakes(
      [("words.csv", list)],
      [
        "words.csv:2: the row has 4 cells, but the header has 5: {mend_short_row}",
        "words.csv:5: the row has 6 cells, but the header has 5: {mend_long_row}",
      ],
    ),
  )
}

test "a row with more or fewer cells than its header is a mistake in every list" with scenarios {
  lists: List<(Text, Text)> = [
    (
      "a.csv",
      "lesson,word,english,pinyin\n1,人,person, man,rén\n1,我,\"I, me\",wǒ\n1,好,good,hǎo,hào\n",
    ),
    ("b.csv", "word,pinyin,lesson,meaning\n好,hǎo,1,good很,hěn,1,very\n\n是,shì,2,\n"),
    ("c.csv", "word,pinyin,lesson\n他,tā,1,\n她,tā,1\n"),
    ("d.tsv", "lesson\tword\tpinyin\tenglish\n1\t你\tyou\n1\t吗\tma\t\n"),
  ]
  with_class(two_terms, () => expect_mistakes(lists, [
    "a.csv:2: the row has 5 cells, but the header has 4: {mend_long_row}",
    "a.csv:4: the row has 5 cells, but the header has 4: {mend_long_row}",
    "b.csv:2: the row has 7 cells, but the header has 4: {mend_long_row}",
    "c.csv:2: the row has 4 cells, but the header has 3: {mend_long_row}",
    "d.tsv:2: the row has 3 cells, but the header has 4: {mend_short_row}",
  ]))
}

test "ditto marks don't hide a row that has a mistake of its own" with scenarios {
  list = """
    word,pinyin,note,lesson
    好,hǎo,",9
    妈妈,mama,",1
    是,shì,be,2
    """
  advice = "remove any stray quote, or put the note on one line"
  with_class(
    two_terms,
    () => expect_mistakes(
      [("words.csv", list)],
      ["words.csv:2: a cell's quotes may take in another row: {advice}"],
    ),
  )
}

test "a digit is the tone of the syllable that it ends, whatever marks that has" with scenarios {
  list = """
    word,pinyin,lesson
    西安,xīan1,1
    好,hǎo4,1
    你好,hǎo3,1
    可爱,kěai4,1
    西安,xīān1,1
    那儿,nàr4,1
    """
  with_class(
    two_terms,
    () => expect_mistakes(
      [("words.csv", list)],
      [
        "words.csv:2: 西安 has 2 characters, but xiān has 1 syllable",
        "words.csv:3: the pinyin \"hǎo4\" has two tones on one syllable, and the tones differ",
        "words.csv:4: 你好 has 2 characters, but hǎo has 1 syllable",
      ],
    ),
  )
}

const tabs_and_quotes = "\"word\"\t\"pinyin\"\tnote\tlesson\n"
  + "你\tnǐ\t\"you\" (informal)\t1\n"
  + "高\tgāo\t5\" tall\t2\n"
  + "好\thǎo\t\"\t9\n"
  + "\"很\"\t\"hěn\"\t\"\t1\n"

test "quotes in a tab-separated list's notes are plain text" with scenarios {
  with_class(two_terms, () => {
    write_file("words.tsv", tabs_and_quotes)
    expect run_command("build words.tsv --out class.dict")
      == printed("wrote 4 words in 166 bytes\n")
    expect run_command("lookup class.dict h --lesson 8")
      == printed("1  很  hěn  lesson 1  initials\n")
  })
}

test "a list with only a header doesn't wipe the dictionary" with scenarios {
  with_class(two_terms, () => {
    before = read_file_bytes("class.dict")
    write_file("next.csv", "word,pinyin,lesson\n")
    expect run_command("build next.csv --out class.dict")
      == refused("the lists have no words, so nothing was written")
    expect read_file_bytes("class.dict") == before
  })
}

test "a list with only a header is fine beside one that has words" with scenarios {
  with_class(two_terms, () => {
    write_file("next.csv", "word,pinyin,lesson\n,,\n")
    expect run_command("build next.csv next.csv --out new.dict").exit_code == 2
    expect read_file_bytes("new.dict") is none
    expect run_command("build next.csv one.csv two.tsv next.csv --out new.dict").exit_code == 0
    expect read_file_bytes("new.dict") == read_file_bytes("class.dict")
  })
}

test "a row can't leave out its note, or have a comma in it without quotes" with scenarios {
  list = """
    word,pinyin,lesson,note
    好,hǎo3,1,"good
    well"
    二,èr4,1
    中文,zhōng1wén2,2,Chinese, the language
    西安,xī'an1,3,
    窗\u{2f3e},chuānghu,3,"window, pane"
    戶口,hùkǒu,3,traditional
    """
  with_class(
    two_terms,
    () => expect_mistakes(
      [("words.csv", list)],
      [
        "words.csv:4: the row has 3 cells, but the header has 4: {mend_short_row}",
        "words.csv:5: the row has 5 cells, but the header has 4: {mend_long_row}",
      ],
    ),
  )
}

const copied_words = """
  word,pinyin,lesson,note
  好,hǎo3,1,"good
  well"
  二,èr4,1,
  中文,zhōng1wén2,2,Chinese: the language
  西安,xī'an1,3,
  窗\u{2f3e},chuānghu,3,"window, pane"
  戶口,hùkǒu,3,traditional
  """

const copied_class = Class {
  lists: [("words.csv", copied_words), ("next.csv", "word,pinyin,lesson\n")],
  wrote: "6 words in 344 bytes",
}

test "the radical U+2F3E counts as 户, in lists and in readings, and 戶 stays 戶" with scenarios {
  with_class(copied_class, () => {
    for character in ["户", "\u{2f3e}"] {
      expect run_command("readings class.dict {character} --lesson 3")
        == printed("hu  lesson 3  窗户\n")
    }

    expect run_command("readings class.dict 戶 --lesson 3") == printed("hù  lesson 3  戶口\n")
  })
}

const list_with_radicals = """
  word,pinyin,lesson
  \u{2fc8}色,huángsè,3
  \u{2fad}年,qīngnián,3
  窗\u{2f3e},chuānghu,3
  黃河,Huáng Hé,3
  戶口,hùkǒu,3
  靑山,qīngshān,4
  """

test "the radicals U+2FC8 and U+2FAD count as 黄 and 青, and 黃 and 靑 stay" with scenarios {
  with_class(two_terms, () => {
    write_file("words.csv", list_with_radicals)
    expect run_command("build words.csv --out class.dict").exit_code == 0
    expect run_command(`phrase class.dict "huangse chuanghu, qingnian hukou, huanghe" --lesson 3`)
      == printed(
        "1  黄色窗户，青年戶口，黃河  "
          + "huáng sè chuāng hu qīng nián hù kǒu huáng hé  lesson 3  complete\n"
      )
    for (character, row) in [
      ("黄", "huáng  lesson 3  黄色"),
      ("\u{2fc8}", "huáng  lesson 3  黄色"),
      ("黃", "huáng  lesson 3  黃河"),
      ("青", "qīng  lesson 3  青年"),
      ("\u{2fad}", "qīng  lesson 3  青年"),
      ("靑", "qīng  lesson 4  靑山"),
    ] {
      expect run_command("readings class.dict {character} --lesson 4") == printed("{row}\n")
    }
  })
}

test "a list's mistakes stop the build, even beside a good list" with scenarios {
  list = "word,pinyin,lesson\n你好,nǐ,1\n好,hǎo,one\n"
  with_class(
    two_terms,
    () => expect_mistakes(
      [("bad.csv", list), ("one.csv", first_term)],
      [
        "bad.csv:2: 你好 has 2 characters, but nǐ has 1 syllable",
        "bad.csv:3: the lesson \"one\" isn't a whole number from 0 to 4294967295",
      ],
    ),
  )
}

test "a build that can't read its lists says why, and leaves the old dictionary" with scenarios {
  with_class(two_terms, () => {
    before = read_file_bytes("class.dict")
    write_file("gbk.csv", [0xba, 0xc3])
    expect run_command("build gbk.csv -o class.dict")
      == refused("gbk.csv isn't UTF-8 text: save it as \"CSV UTF-8\"")
    expect run_command("build one.csv gone.csv -o class.dict")
      == refused("gone.csv: no such file or folder")
    expect run_command("build -o class.dict").exit_code == 2
    expect read_file_bytes("class.dict") == before
  })
}

test "a build replaces a dictionary or an empty file, and never a word list" with scenarios {
  with_class(two_terms, () => {
    write_file("empty", "")
    expect run_command("build one.csv -o class.dict").exit_code == 0
    expect run_command("build one.csv -o empty").exit_code == 0
    expect read_file_bytes("class.dict") == read_file_bytes("empty")
    for arguments in ["build one.csv -o one.csv", "build -o one.csv two.tsv"] {
      expect run_command(arguments)
        == refused("one.csv isn't a pinyin dictionary, so it won't be replaced")
    }

    expect read_file("one.csv") == first_term
  })
}

test "a build doesn't replace a file that's only the start of a dictionary's magic" with scenarios {
  with_class(two_terms, () => {
    contents = concat([layout.magic[..each(1, 6)], each("", "x, and more")])
    write_file("notes", contents)
    expect run_command("build one.csv -o notes")
      == refused("notes isn't a pinyin dictionary, so it won't be replaced")
    expect read_file_bytes("notes") == contents
  })
}

test "a dictionary with a changed byte is refused by every reader, and can be built again"
    with scenarios {
  with_class(two_terms, () => {
    sound = read_file_bytes("class.dict") else panic("it was built")
    var changed = copy sound
    changed[changed.size - 12] ^= 1
    write_file("class.dict", changed)
    for command in ["lookup class.dict ma", "phrase class.dict ma", "readings class.dict 好"] {
      expect run_command("{command} -l 9") == refused("class.dict is damaged: build it again")
    }

    expect run_command("build one.csv two.tsv -o class.dict").exit_code == 0
    expect read_file_bytes("class.dict") == sound
  })
}

test "the first and the last lesson that there can be are kept apart from the rest" with scenarios {
  with_class(two_terms, () => {
    write_file("ends.csv", "word,pinyin,lesson\n马,mǎ,4294967295\n吗,ma,65536\n妈,mā,0\n")
    expect run_command("build ends.csv -o ends.dict").exit_code == 0
    expect run_command("lookup ends.dict ma -l 0") == printed("1  妈  mā  lesson 0  complete\n")
    for (lesson, count) in [(65535, 1), (65536, 2), (4294967294, 2), (4294967295, 3)] {
      expect run_command("lookup ends.dict ma -l {lesson}").stdout.lines().size == count
    }

    expect run_command("lookup ends.dict ma -l 4294967296").exit_code == 2
  })
}

test "whatever fails, the dictionary is the old one or the new one" with scenarios {
  with_class(two_terms, () => check_all_or_nothing("build one.csv -o class.dict"))
}

table Concurrent | arguments: Str {
  build_first    | "build one.csv -o class.dict"
  build_second   | "build two.tsv -o class.dict"
  lookup         | "lookup class.dict ma -l 3"
  phrase         | "phrase class.dict mahao -l 3"
}

test "two commands at once act as if one ran after the other" (
  first: Concurrent,
  second: Concurrent,
) with scenarios {
  with_class(two_terms, () => check_concurrent(first.arguments, second.arguments))
}
