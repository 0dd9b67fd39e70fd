// `pinyin phrase`, run on a simulated machine.
import server/scenarios { CommandResult, read_file_bytes, run_command, write_file }
import ../main {
  beginners, exported_class, practice_class, printed, refused, sentence_class, stuck, with_class,
}

test "learned words are put together into phrases, best first" with scenarios {
  with_class(sentence_class, () => {
    expect run_command(`phrase class.dict "ta shi zhong guo ren" --lesson 4`) == printed(
      "1  她是中国人  tā shì zhōng guó rén  lesson 4  complete\n"
        + "2  她十中国人  tā shí zhōng guó rén  lesson 4  complete\n"
        + "3  他是中国人  tā shì zhōng guó rén  lesson 4  complete\n"
        + "4  他十中国人  tā shí zhōng guó rén  lesson 4  complete\n"
    )
    expect run_command("phrase class.dict zhongguoren -l 3")
      == printed("1  中国人  zhōng guó rén  lesson 2  complete\n")
    expect run_command(`phrase class.dict "Nǐ hǎo, ni zai nar3?" --lesson 3`)
      == printed("1  你好，你在哪儿？  nǐ hǎo nǐ zài nǎr  lesson 3  complete\n")
    expect run_command(`phrase class.dict "woxianquxi'an" --lesson 3`) == printed(
      "1  我先去西安    wǒ xiān qù xī ān   lesson 3  complete\n"
        + "2  我西安去西安  wǒ xī ān qù xī ān  lesson 3  complete\n"
    )
  })
}

test "a limit that cuts off phrases says so, and is 10 unless it's given" with scenarios {
  with_class(sentence_class, () => {
    expect run_command("phrase class.dict wshxs --lesson 3 --limit 3") == CommandResult {
      stdout: "1  我是学生  wǒ shì xué sheng  lesson 3  initials\n"
        + "2  我十学生  wǒ shí xué sheng  lesson 3  initials\n"
        + "3  我是先是  wǒ shì xiān shì   lesson 2  initials\n",
      stderr: "pinyin: more phrases fit than the 3 shown\n",
    }

    for (option, count) in [
      ("", 10),
      ("--limit 15", 15),
      ("--limit 16", 16),
      ("--limit 1000", 16),
    ] {
      answer = run_command("phrase class.dict tatatata -l 2 {option}")
      expect answer.exit_code == 0 and answer.stdout.lines().size == count
      expect answer.stderr.is_empty() == (count == 16)
    }
  })
}

test "the first word that differs ranks a phrase of several clauses" with scenarios {
  with_class(exported_class, () => {
    expect run_command(`phrase class.dict "ta qv，ta hao？ ta e！" --lesson 3`) == CommandResult {
      stdout: " 1  他去，他好？他饿！  tā qù tā hǎo tā è  lesson 3  complete\n"
        + " 2  他去，他好？她饿！  tā qù tā hǎo tā è  lesson 3  complete\n"
        + " 3  他去，他好？它饿！  tā qù tā hǎo tā è  lesson 3  complete\n"
        + " 4  他去，她好？他饿！  tā qù tā hǎo tā è  lesson 3  complete\n"
        + " 5  他去，她好？她饿！  tā qù tā hǎo tā è  lesson 3  complete\n"
        + " 6  他去，她好？它饿！  tā qù tā hǎo tā è  lesson 3  complete\n"
        + " 7  他去，它好？他饿！  tā qù tā hǎo tā è  lesson 3  complete\n"
        + " 8  他去，它好？她饿！  tā qù tā hǎo tā è  lesson 3  complete\n"
        + " 9  他去，它好？它饿！  tā qù tā hǎo tā è  lesson 3  complete\n"
        + "10  她去，他好？他饿！  tā qù tā hǎo tā è  lesson 3  complete\n",
      stderr: "pinyin: more phrases fit than the 10 shown\n",
    }
  })
}

test "with no phrase to offer, the student is shown where to look" with scenarios {
  with_class(sentence_class, () => {
    expect run_command("phrase class.dict wohenmang --lesson 4") == stuck(4, "mang")
    expect run_command(`phrase class.dict "wo zai zhong,guo" --lesson 3`) == stuck(3, "zhongguo")
    expect run_command(`phrase class.dict "Tā shì NǙ'ér2, ma?" -l 3`) == stuck(3, "nverma")
    expect run_command("phrase class.dict nihao -l 0") == stuck(0, "nihao")
  })
}

test "the words of a later lesson change nothing that a phrase prints" with scenarios {
  with_class(sentence_class, () => {
    // These come first in the lists, repeat learned words, and spell what the learned ones can't.
    write_file(
      "later.csv",
      "word,pinyin,lesson\n他,tā,9\n你好,nǐ hǎo,9\n儿,r,9\n嗯,n,9\n很忙,hěn máng,9\n中,zhōng,9\n",
    )
    expect run_command("build later.csv words.csv -o later.dict").exit_code == 0
    for typed in ["ta", "nihao", "nihaor", "n", "wohenmang", "zhong,guo", "nihao --limit 1"] {
      expect run_command("phrase later.dict {typed} -l 4")
        == run_command("phrase class.dict {typed} -l 4")
    }
  })
}

test "a word with the r of 儿 that isn't learned yet doesn't turn into initials" with scenarios {
  with_class(beginners, () => {
    expect run_command(`phrase class.dict "ni qu nar" --lesson 2`) == stuck(2, "nar")
    expect run_command(`phrase class.dict "ni qu nar" --lesson 3`)
      == printed("1  你去哪儿  nǐ qù nǎr  lesson 3  complete\n")
    expect run_command(`phrase class.dict "ni qu na'r" --lesson 2`) == printed(
      "1  你去哪人    nǐ qù nǎ rén     lesson 1  initials\n"
        + "2  你去你爱人  nǐ qù nǐ ài rén  lesson 1  initials\n"
        + "3  你去哪爱人  nǐ qù nǎ ài rén  lesson 1  initials\n"
    )
  })
}

test "learning 嗯 doesn't take away the phrases that have n as an initial" with scenarios {
  with_class(beginners, () => {
    expect run_command("phrase class.dict woain --lesson 3") == printed(
      "1  我爱嗯  wǒ ài ǹ   lesson 3  complete\n"
        + "2  我爱你  wǒ ài nǐ  lesson 1  initials\n"
        + "3  我爱哪  wǒ ài nǎ  lesson 1  initials\n"
    )
  })
}

test "a phrase prefers the lesson in focus, and a limit takes the best by that" with scenarios {
  with_class(practice_class, () => {
    expect run_command("phrase class.dict wozuoche --lesson 4 --focus 3 --limit 1")
      == CommandResult {
        stdout: "1  我坐车  wǒ zuò chē  lesson 3  complete\n",
        stderr: "pinyin: more phrases fit than the 1 shown\n",
      }

    expect run_command(`phrase class.dict "nihao, ji hao?" --lesson 2 --focus 2`) == printed(
      "1  你好，几号？  nǐ hǎo jǐ hào  lesson 2  complete\n"
        + "2  你好，几好？  nǐ hǎo jǐ hǎo  lesson 1  complete\n"
        + "3  你号，几号？  nǐ hào jǐ hào  lesson 2  complete\n"
        + "4  你号，几好？  nǐ hào jǐ hǎo  lesson 2  complete\n"
    )
  })
}

test "a focus on a lesson that has no word to offer changes nothing in a phrase" with scenarios {
  with_class(practice_class, () => {
    for typed in ["wozuoche", "wozuoche --limit 1", "wozuofan"] {
      for focus in [0, 2, 4, 4294967295] {
        expect run_command("phrase class.dict {typed} -l 3 --focus {focus}")
          == run_command("phrase class.dict {typed} -l 3")
      }
    }
  })
}

test "a phrase needs pinyin, a lesson, a limit in range and a sound dictionary" with scenarios {
  with_class(sentence_class, () => {
    expect run_command("phrase class.dict nihao,,ni --lesson 1")
      == refused("\"nihao,,ni\" has punctuation that doesn't follow a word")
    expect run_command("phrase class.dict mǎ4 -l 1")
      == refused("\"mǎ4\" has two tones on one syllable")
    for options in ["", "-l 1 --limit 0", "-l 1 --limit 1001"] {
      expect run_command("phrase class.dict nihao {options}").exit_code == 2
    }

    expect run_command("phrase words.csv ma -l 1") == refused("words.csv isn't a pinyin dictionary")
    file = read_file_bytes("class.dict") else panic("it was built")
    write_file("cut.dict", file[..file.size - 1])
    expect run_command("phrase cut.dict ma -l 1") == refused("cut.dict is damaged: build it again")
  })
}
