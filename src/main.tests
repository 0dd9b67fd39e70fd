// Runs the real main on a simulated machine. Each command's own tests are in commands/. This file
// has the classes and helpers that they share, and then the tests that span several commands.
import server/scenarios {
  CommandResult, check_concurrent, read_file_bytes, run_command, write_file,
}

// A class's word lists, each with its file's name, and what a build says that it wrote from them.
pub data Class { lists: List<(Text, Text)>, wrote: Text }

// Runs a test's commands on a machine that has the class's lists, and class.dict built from them.
pub fn with_class(class: Class, scene: fn()) {
  scenarios.run(main, autostart: false, () => {
    expect run_command("build {write_lists(class.lists)} --out class.dict")
      == printed("wrote {class.wrote}\n")
    scene()
  })
}

// Returns the files' names, as they're given to `build`.
pub fn write_lists(lists: [(Text, Text)]) -> Text {
  for (name, text) in lists { write_file("./{name}", text) }
  lists.map(list => Text(list.0)).join(" ")
}

pub fn printed(stdout: Str) -> CommandResult { CommandResult { stdout } }

pub fn refused(message: Str) -> CommandResult {
  CommandResult { exit_code: 2, stderr: "pinyin: {message}\n" }
}

pub fn stuck(lesson: Int, rest: Str) -> CommandResult {
  stderr = "pinyin: no phrase up to lesson {lesson} fits: stuck at \"{rest}\"\n"
  CommandResult { exit_code: 1, stderr }
}

pub const first_term = """
  word,pinyin,lesson
  你好,nǐ hǎo,1
  好,hǎo,1
  妈,mā,1
  吗,ma,1
  先,xiān,2
  西安,Xī'ān,2
  """

const second_term = "lesson\tword\tpinyin\n3\t马\tma3\n4\t爱好\tai4hao4\n4\t好\thao3\n"

pub const two_terms = Class {
  lists: [("one.csv", first_term), ("two.tsv", second_term)],
  wrote: "8 words in 372 bytes",
}

const words_with_r = """
  word,pinyin,lesson
  哪儿,nar3,1
  那儿,nàr,1
  一点儿,yi4dianr3,2
  纳入,na4ru4,2
  二,er4,1
  """

pub const r_class = Class { lists: [("words.csv", words_with_r)], wrote: "5 words in 295 bytes" }

const sentence_words = """
  word,pinyin,lesson
  十,shí,2
  我,wǒ,1
  你,nǐ,1
  好,hǎo,1
  是,shì,1
  吗,ma,1
  很,hěn,2
  她,tā,2
  他,tā,2
  中国,Zhōngguó,2
  国,guó,2
  人,rén,2
  学生,xuésheng,3
  在,zài,3
  那儿,nàr,3
  哪儿,nǎr,3
  西安,Xī'ān,3
  先,xiān,2
  去,qù,3
  中国人,Zhōngguórén,4
  忙,máng,5
  """

pub const sentence_class = Class {
  lists: [("words.csv", sentence_words)],
  wrote: "21 words in 852 bytes",
}

const beginners_words = """
  word,pinyin,lesson
  我,wǒ,1
  爱,ài,1
  你,nǐ,1
  去,qù,1
  哪,nǎ,1
  人,rén,1
  好,hǎo3,1
  先,xiān,1
  西安,xī'an1,2
  嗯,ǹ,3
  哪儿,nǎr,3
  """

pub const beginners = Class {
  lists: [("words.csv", beginners_words)],
  wrote: "11 words in 442 bytes",
}

const practice_words = """
  word,pinyin,lesson
  我,wǒ,1
  你,nǐ,1
  好,hǎo,1
  你好,nǐhǎo,1
  几,jǐ,1
  这,zhè,1
  车,chē,1
  做,zuò,1
  住,zhù,2
  号,hào,2
  做,zuò,3
  最后,zuìhòu,3
  坐,zuò,3
  中,zhōng,3
  座,zuò,4
  """

pub const practice_class = Class {
  lists: [("words.csv", practice_words)],
  wrote: "14 words in 498 bytes",
}

// This is as a spreadsheet saves it, with a byte-order mark, CR LF and a blank row.
const exported_words = "\u{feff}Lesson;Word;Pinyin;Meaning\r\n"
  + "1;你;nǐ;you\r\n1; 好 ;hǎo;good, well\r\n;;;\r\n1;二;èr;two\r\n"
  + "2;女;nǚ;woman\r\n2;去;qù;to go\r\n2;他;tā;he\r\n2;她;tā;she\r\n"
  + "4;银行;yínháng;bank\r\n4;行;xíng;all right\r\n"

pub const added_words = "word\tpinyin\tlesson\n"
  + "饿\te4\t3\n努力\tnu3li4\t3\n行\txing2\t2\n不行\tbu4xing2\t3\n它\tta1\t3\n"

pub const exported_class = Class {
  lists: [("a.csv", exported_words), ("b.tsv", added_words)],
  wrote: "13 words in 509 bytes",
}

test "two letters with tone marks never fit the same syllable" with scenarios {
  with_class(beginners, () => {
    for typed in ["xīān", "xīān1", "xi1an1"] {
      expect run_command("lookup class.dict {typed} --lesson 2")
        == printed("1  西安  xī ān  lesson 2  complete\n")
    }

    for typed in ["xiān", "xīan"] {
      expect run_command("lookup class.dict {typed} --lesson 2")
        == printed("1  先    xiān   lesson 1  complete\n2  西安  xī ān  lesson 2  complete\n")
    }

    expect run_command("lookup class.dict hǎǒ --lesson 2")
      == CommandResult { exit_code: 1, stderr: "pinyin: no word up to lesson 2 fits hǎǒ\n" }
    expect run_command("phrase class.dict hǎǒ --lesson 2") == stuck(2, "hao")
    expect run_command("lookup class.dict nǎř --lesson 3")
      == printed("1  哪儿  nǎr  lesson 3  complete\n")
    expect run_command(`phrase class.dict "hǎo3, wǒ xiān qù xīān" --lesson 2`) == printed(
      "1  好，我先去西安    hǎo wǒ xiān qù xī ān   lesson 2  complete\n"
        + "2  好，我西安去西安  hǎo wǒ xī ān qù xī ān  lesson 2  complete\n"
    )
  })
}

// Expects a command to describe --focus, to read it as it does --lesson, and to need --lesson
// still.
fn expect_focus_option(command: Str) {
  expect run_command("{command} --help").stdout.contains("--focus N")
  for mistake in ["new", "''", "-1", "3.0", "3,4", "4294967296", ""] {
    answer = run_command("{command} class.dict zuo --lesson 4 --focus {mistake}")
    expect answer.exit_code == 2 and answer.stdout.is_empty()
  }

  for written in ["03", "+3", "' 3'", "0x3", "３"] {
    expect run_command("{command} class.dict zuo --lesson 4 --focus {written}").exit_code
      == run_command("{command} class.dict zuo --lesson {written}").exit_code
  }

  expect run_command("{command} class.dict zuo --focus 3").exit_code == 2
}

test "a focus is written as a lesson is, and readings takes none" with scenarios {
  with_class(practice_class, () => {
    expect_focus_option("lookup")
    expect_focus_option("phrase")
    answer = run_command("readings class.dict 坐 --lesson 4 --focus 3")
    expect answer.exit_code == 2 and answer.stdout.is_empty()
  })
}

test "a dictionary with a changed byte is refused by every reader, and can be built again"
    with scenarios {
  with_class(two_terms, () => {
    sound = read_file_bytes("class.dict") else panic("it was built")
    var changed = copy sound
    changed[changed.size - 12] ^= 1
    write_file("class.dict", changed)
    for command in ["lookup class.dict ma", "phrase class.dict ma", "readings class.dict 好"] {
      expect run_command("{command} -l 9") == refused("class.dict is damaged: build it again")
    }

    expect run_command("build one.csv two.tsv -o class.dict").exit_code == 0
    expect read_file_bytes("class.dict") == sound
  })
}

table Concurrent | arguments: Str {
  build_first    | "build one.csv -o class.dict"
  build_second   | "build two.tsv -o class.dict"
  lookup         | "lookup class.dict ma -l 3"
  phrase         | "phrase class.dict mahao -l 3"
}

test "two commands at once act as if one ran after the other" (
  first: Concurrent,
  second: Concurrent,
) with scenarios {
  with_class(two_terms, () => check_concurrent(first.arguments, second.arguments))
}
