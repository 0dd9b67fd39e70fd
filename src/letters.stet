// Reads pinyin as people write it. Word lists and lookups both come through here, so they accept
// the same ways to write a tone, a break and ü.
import unicode

// `mark` is the combining accent that shows the tone.
pub table Tone | number: u8 | mark: Char? {
  level        | 1          | '\u{304}'
  rising       | 2          | '\u{301}'
  dipping      | 3          | '\u{30c}'
  falling      | 4          | '\u{300}'
  neutral      | 5          | none
}

pub fn Tone.of_number(number: Int) -> Tone? { Tone.all.first_where(tone => tone.number == number) }

pub data Letter {
  ascii: u8,                    // From a to z, with v for ü.
  tone: Tone? = none,           // From a mark on this letter, or a digit after it.
  has_mark: Bool = false,       // Its tone is written as a mark, and perhaps as a digit too.
  ends_syllable: Bool = false,  // An apostrophe, a space, a hyphen or a digit follows.
}

pub table NotPinyin | message: Str {
  empty             | "has no letters"
  unknown_symbol    | "has something other than letters, tones and apostrophes"
  unknown_tone      | "has a digit that isn't a tone: use 1 to 4, or 5 for the neutral tone"
  stray_tone        | "has a tone that doesn't follow a letter"
  two_tones         | "has two tones on one syllable"
}

pub fn parse(text: Str) -> List<Letter> {
  spec written = unicode.nfkd(text).char_list().map(symbol => symbol.lower_ascii())

  // Text is refused only if it has no letters, or has a symbol that can't stand where it does.
  claim succeeds == (written.any(is_letter) and is_pinyin(written))

  // The letters are those that were written, each with just the break and the tone that follow it.
  claim if succeeds {
    result.size == written.count(is_letter) and every index, letter in result {
      has_break_and_tone(letter, after_letter(written, index))
        and letter.ascii == usual_spelling(written, index)
    }
  }

  // No apostrophe or tone is ever dropped, or moved to another letter.
  claim if succeeds {
    every at, symbol in written {
      previous = result.get(written[..at].count(is_letter) - 1)
      (if is_separator(symbol) and previous is some(letter) { letter.ends_syllable })
        and (if tone_of(symbol) is some(tone) { previous is some(letter) and letter.tone == tone })
    }
  }

  claim if succeeds {
    every letter in result { letter.ascii is 'a'..='z' }
  }

  // The neutral tone has no mark, so it can only be written as a digit.
  claim if succeeds {
    every letter in result {
      if letter.tone == :neutral { letter.ends_syllable }
    }
  }

  // NFKD takes accents off their letters, and turns a Chinese keyboard's wide letters into ASCII.
  var symbols = unicode.nfkd(text).char_list()
  for edit symbol in symbols { symbol = symbol.lower_ascii() }
  prove symbols == written
  var letters = read_symbols(symbols)
  if letters.is_empty() { fail NotPinyin.empty }
  prove every at, symbol in written {
    if not is_letter(symbol) and written[..at].count(is_letter) > 0 {
      after_letter(written, written[..at].count(is_letter) - 1).has(symbol)
    }
  } by {
    is_after_its_letter(written, at)
  }

  // After j, q, x and y, pinyin writes ü as u.
  for at in 1..letters.size {
    if letters[at].ascii == 'v' and letters[at - 1].ascii is 'j' | 'q' | 'x' | 'y' {
      letters[at].ascii = 'u'
    }
  }

  letters
}

fn read_symbols(symbols: [Char]) -> List<Letter> {
  claim succeeds == is_pinyin(symbols)
  claim if succeeds { are_read_as(symbols, result) }

  var letters = List<Letter>()
  for at, symbol in symbols {
    invariant is_pinyin(symbols[..at]) and are_read_as(symbols[..at], letters)

    add_symbol(edit letters, symbol)
  }

  letters
}

fn add_symbol(edit letters: List<Letter>, symbol: Char) {
  claim every before: List<Char> {
    if are_read_as(before, old letters) { succeeds == can_follow(before, symbol) }
  }

  claim every before: List<Char> {
    if succeeds and are_read_as(before, old letters) { are_read_as(before + [symbol], letters) }
  }

  match symbol {
    'a'..='z' => letters.push(Letter { ascii: u8(Int(symbol)) })
    // Phones and word processors curl an apostrophe as it's typed.
    '\'' | '’' | '‘' | 'ʼ' | ' ' | '-' => end_syllable(edit letters)
    '0'..='9' => {
      digit = Int(symbol) - Int('0')
      tone = Tone.of_number(if digit == 0 { 5 } else { digit }) else fail NotPinyin.unknown_tone
      set_tone(edit letters, tone)
      end_syllable(edit letters)
    }
    ':' | '\u{308}' => {  // The two dots of ü.
      edit last = letters.last() else fail NotPinyin.unknown_symbol
      if last.ascii != 'u' or last.ends_syllable { fail NotPinyin.unknown_symbol }
      last.ascii = 'v'
    }
    else => {
      tone = Tone.all.first_where(each => each.mark == symbol) else fail NotPinyin.unknown_symbol
      set_tone(edit letters, tone)
      letters[letters.size - 1].has_mark = true
    }
  }
}

fn end_syllable(edit letters: List<Letter>) {
  if edit letters.last() is some(last) { last.ends_syllable = true }
}

fn set_tone(edit letters: List<Letter>, tone: Tone) {
  edit last = letters.last() else fail NotPinyin.stray_tone
  if last.ends_syllable { fail NotPinyin.stray_tone }
  if last.tone is some(earlier) and earlier != tone { fail NotPinyin.two_tones }
  last.tone = tone
}

// Writes letters without their tones or breaks.
pub fn plain_text(letters: [Letter]) -> Text {
  var text = ""
  for letter in letters { text.push_char(Char(letter.ascii)) }
  text
}

// What written pinyin means, for the claims.

spec fn is_letter(symbol: Char) -> Bool { symbol is 'a'..='z' }
spec fn is_separator(symbol: Char) -> Bool { symbol is '\'' | '’' | '‘' | 'ʼ' | ' ' | '-' }
spec fn is_break(symbol: Char) -> Bool { is_separator(symbol) or symbol is '0'..='5' }
spec fn is_mark(symbol: Char) -> Bool { symbol is '\u{304}' | '\u{301}' | '\u{30c}' | '\u{300}' }
spec fn is_dots(symbol: Char) -> Bool { symbol is ':' | '\u{308}' }

spec fn tone_of(symbol: Char) -> Tone? {
  match symbol {
    '1' | '\u{304}' => :level
    '2' | '\u{301}' => :rising
    '3' | '\u{30c}' => :dipping
    '4' | '\u{300}' => :falling
    '5' | '0' => :neutral
    else => none
  }
}

// The symbols between the letter with this index and the next letter.
spec fn after_letter(symbols: [Char], index: Int) -> [Char] {
  claim if index >= symbols.count(is_letter) { result.size == 0 }

  last = symbols.last() else return []
  earlier = symbols[..symbols.size - 1]
  belongs = not is_letter(last) and earlier.count(is_letter) == index + 1
  after_letter(earlier, index) + if belongs { [last] } else { [] }
}

// The letter with this index, with v for a u that has its two dots.
spec fn spelling(symbols: [Char], index: Int) -> Int {
  letter = symbols.filter(is_letter).get(index) else return 0
  if after_letter(symbols, index).any(is_dots) { Int('v') } else { Int(letter) }
}

spec fn usual_spelling(symbols: [Char], index: Int) -> Int {
  if spelling(symbols, index) == 'v' and spelling(symbols, index - 1) is 'j' | 'q' | 'x' | 'y' {
    Int('u')
  } else {
    spelling(symbols, index)
  }
}

// Whether the letter has just the break and the tone that are written after it.
spec fn has_break_and_tone(letter: Letter, after: [Char]) -> Bool {
  letter.ends_syllable == after.any(is_break)
    and letter.has_mark == after.any(is_mark)
    and (every symbol in after { tone_of(symbol) is none or tone_of(symbol) == letter.tone })
    and (letter.tone is none or any symbol in after { tone_of(symbol) == letter.tone })
}

spec fn are_read_as(symbols: [Char], letters: [Letter]) -> Bool {
  letters.size == symbols.count(is_letter) and every index, letter in letters {
    has_break_and_tone(letter, after_letter(symbols, index))
      and letter.ascii == spelling(symbols, index)
  }
}

spec fn is_pinyin(symbols: [Char]) -> Bool {
  every at, symbol in symbols { can_follow(symbols[..at], symbol) }
}

// A tone or the two dots need a letter that no break has ended, and a letter has only one tone.
spec fn can_follow(before: [Char], symbol: Char) -> Bool {
  if is_letter(symbol) or is_separator(symbol) { return true }
  last = before.count(is_letter) - 1
  after = after_letter(before, last)
  if last < 0 or after.any(is_break) { return false }
  if is_dots(symbol) { return spelling(before, last) == 'u' }
  tone_of(symbol) is not none
    and every other in after { tone_of(other) is none or tone_of(other) == tone_of(symbol) }
}

proof fn is_after_its_letter(symbols: [Char], at: Int) {
  require 0 <= at < symbols.size, not is_letter(symbols[at])
  claim after_letter(symbols, symbols[..at].count(is_letter) - 1).has(symbols[at])

  if at < symbols.size - 1 { is_after_its_letter(symbols[..symbols.size - 1], at) }
}
