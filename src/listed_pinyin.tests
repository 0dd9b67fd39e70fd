import ./samples { with_digits }
import ./syllables { with_marks }

fn read_as(text: Str) -> Text { with_digits(parse_reading(text)) }

fn syllable_of(spelling: [u8], tone: Tone) -> Syllable {
  Syllable.of(spelling, tone) else panic("it's in the list")
}

test "a reading can have marks or digits, with or without spaces" {
  expect read_as(each("nǐ hǎo", "nǐhǎo", "ni3 hao3", "ni3hao3", "Nǐ hao3")) == "ni3 hao3"
  expect read_as("Nèiluóbì") == "nei4 luo2 bi4"
  expect read_as("nǚ'ér") == "nv3 er2"
}

test "a syllable with no tone is neutral, unless a longer word has no tones at all" {
  expect read_as("xièxie") == "xie4 xie5"
  expect read_as("ma") == "ma5"
  expect read_as("de5 ma5") == "de5 ma5"
  expect parse_reading("ni hao") fails BadReading.no_tones
}

test "run-together pinyin is divided by the apostrophe rule" {
  expect read_as("xiān") == "xian1"
  expect read_as("Xī'ān") == "xi1 an1"
  expect read_as("fāngàn") == "fan1 gan4"
  expect read_as("fāng'àn") == "fang1 an4"
  expect read_as("Kěnníyà") == "ken3 ni2 ya4"
  expect read_as("kěnéng") == "ke3 neng2"
  expect read_as("gèrén") == "ge4 ren2"
}

test "a missing apostrophe is forgiven where there's no other way to divide" {
  expect read_as("kěài") == "ke3 ai4"
  expect read_as(each("xīān", "xīān'", "xīān ")) == "xi1 an1"
  expect read_as("hǎò") == "ha3 o4"  // Two marks are never one syllable.
  expect read_as("xǐài") == "xi3 ai4"
  expect read_as(each("jīè", "jīè ")) == "ji1 e4"
}

test "a syllable can have both its mark and its digit" {
  expect read_as("hǎo3") == "hao3"
  expect read_as("èr4") == "er4"
  expect read_as("zhōng1wén2") == "zhong1 wen2"
  expect read_as("xīan1") == "xian1"
  expect read_as(each("xī'an1", "xīān1")) == "xi1 an1"
  expect read_as("kěai4") == "ke3 ai4"
}

test "a syllable's mark and its digit have to agree" {
  expect parse_reading(each("hǎo4", "mǎ4", "hǎo5", "hǎo0", "èr5", "jīe4")) fails NotPinyin.two_tones
}

test "the r of 儿 and an interjection are syllables" {
  expect read_as("nǎr") == "na3 r5"
  expect read_as("yìdiǎnr") == "yi4 dian3 r5"
  expect read_as("gērmen") == "ge1 r5 men5"
  expect read_as("èr") == "er4"
  expect read_as("ǹg") == "ng4"
}

test "a tone after the r of 儿 is that of the syllable before" {
  expect read_as(each("nar3", "nǎr3", "na3r", "na3 r5", "nǎr", "nař")) == "na3 r5"
  expect read_as("yi4dianr3") == "yi4 dian3 r5"
  expect read_as("ger1men") == "ge1 r5 men5"
  expect read_as("er4") == "er4"
}

test "a 5 or 0 after the r of 儿 is its own tone" {
  expect read_as(each("nǎr5", "nǎr0", "na3r5")) == "na3 r5"
  expect read_as(each("nar5", "nar0")) == "na5 r5"
}

test "a tone after the r of 儿 is refused unless the syllable before can take it" {
  expect parse_reading(each("nǎr4", "nǎr̀")) fails NotPinyin.two_tones
  expect parse_reading(each("na r3", "na'r3", "nǎ-r3", "na ř")) fails BadReading.toned_r
  expect parse_reading(each("na3r2", "na3r3", "na5r3", "r3", "narr3")) fails BadReading.toned_r
}

test "a misspelled syllable is refused" {
  expect parse_reading(each("hǎoo'x", "nhǎo", "bv3", "shong1", "i1")) fails BadReading.not_syllables
}

test "every syllable reads back from its marks, but r only as neutral" {
  for spelling in spellings {
    for tone in Tone.all {
      syllable = syllable_of(spelling, tone)
      if spelling == "r".bytes and tone != :neutral {
        expect parse_reading(with_marks([syllable])) fails BadReading.toned_r
      } else {
        expect parse_reading(with_marks([syllable])) == [syllable]
      }
    }
  }
}

// A syllable as a teacher means it, perhaps with the r of 儿, and how she chooses to write it.
type Style = mark | digit_before_r | digit_last | both_before_r | both_last
type Written { index: u16, tone: Tone, has_r: Bool, style: Style, has_space: Bool }
type WrittenWord = List<Written> where 1 <= it.size <= 4

fn pinyin_of(spelling: Spelling, written: Written) -> Text {
  plain = spelling.utf8_lossy()
  marked = with_marks([syllable_of(spelling, written.tone)])
  digit = "{written.tone.number}"

  // Without a break, e and r would be er, and an interjection would be a misspelling.
  needs_break = plain == "e" or spelling.find_in(vowels) is none
  r = if not written.has_r { "" } else if needs_break { " r" } else { "r" }
  match written.style {
    :digit_last if r == "r" => "{plain}r{digit}"
    :both_last if r == "r" => "{marked}r{digit}"
    :mark => if needs_break { "{marked}{r} " } else { "{marked}{r}" }
    :digit_before_r | :digit_last => "{plain}{digit}{r}"
    :both_before_r | :both_last => "{marked}{digit}{r}"
  }
}

const without_r: List<List<u8>> = spellings.keys().filter(spelling => spelling != "r".bytes)

fn expect_as_meant(word: [Written]) {
  var text = "hǎo", meant = "hao3"  // A word has to have a tone somewhere.
  for written in word {
    spelling = without_r[Int(written.index) % without_r.size]
    needs_break = vowels.has(spelling[0]) or spelling.find_in(vowels) is none
    text.add(if written.has_space { " " } else if needs_break { "'" } else { "" })
    text.add(pinyin_of(spelling, written))
    meant.add(" {spelling.utf8_lossy()}{written.tone.number}")
    if written.has_r { meant.add(" r5") }
  }

  expect (text, read_as(text)) == (text, meant)
}

test "a word gets the reading that was meant, by marks, digits or both" (word: WrittenWord) {
  expect_as_meant(word)
}

test "every syllable keeps its tone before the r of 儿, however that's written" {
  style = each(Style.all)
  for index in 0..without_r.size {
    for tone in Tone.all {
      expect_as_meant([Written { index: u16(index), tone, has_r: true, style, has_space: false }])
    }
  }
}

// Syllables that run together with no apostrophe, where it's easiest to divide them wrongly.
type Piece = a | e | o | ai | an | er | n | ng | ha | ke | xi | xia | xian | fan | gan

fn run_together(pieces: [(Piece, Tone)]) -> Text {
  pieces.map(((piece, tone)) => with_marks([syllable_of(piece.name.bytes, tone)])).join("")
}

test "a digit divides letters as an apostrophe does, and has to agree with its syllable's mark" (
  first: (Piece, Tone),
  second: (Piece, Tone)?,
) {
  text = "hǎo " + run_together(if second is some(piece) { [first, piece] } else { [first] })
  for digit in Tone.all {
    var meant = parse_reading("{text}'") catch _ {
      expect parse_reading("{text}{digit.number}") fails _
      continue
    }

    // A digit from 1 to 4 after the r of 儿 is the tone of the syllable before.
    is_passed_back = meant[meant.size - 1].is_suffix() and digit != :neutral
    edit ended = meant[meant.size - if is_passed_back { 2 } else { 1 }]
    if ended.tone == :neutral or ended.tone == digit {
      ended.set_tone(digit)
      expect parse_reading("{text}{digit.number}") == meant
    } else {
      expect parse_reading("{text}{digit.number}") fails NotPinyin.two_tones
    }
  }
}
