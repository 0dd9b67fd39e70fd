// Reads pinyin as people write it. Word lists and lookups both come through here, so they accept
// the same ways to write a tone, a break and ü.
import unicode

// `mark` is the combining accent that shows the tone.
pub table Tone | number: u8 | mark: Char? {
  level        | 1          | '\u{304}'
  rising       | 2          | '\u{301}'
  dipping      | 3          | '\u{30c}'
  falling      | 4          | '\u{300}'
  neutral      | 5          | none
}

pub fn Tone.of_number(number: Int) -> Tone? { Tone.all.first_where(tone => tone.number == number) }

pub data Letter {
  ascii: u8,                    // From a to z, with v for ü.
  tone: Tone? = none,           // From a mark on this letter, or a digit after it.
  ends_syllable: Bool = false,  // An apostrophe, a space, a hyphen or a digit follows.
}

pub table NotPinyin | message: Str {
  empty             | "has no letters"
  unknown_symbol    | "has something other than letters, tones and apostrophes"
  unknown_tone      | "has a digit that isn't a tone: use 1 to 4, or 5 for the neutral tone"
  stray_tone        | "has a tone that doesn't follow a letter"
  two_tones         | "has two tones on one syllable"
}

pub fn parse(text: Str) -> List<Letter> {
  var letters = List<Letter>()

  // NFKD takes accents off their letters, and turns a Chinese keyboard's wide letters into ASCII.
  for symbol in unicode.nfkd(text).chars { add_symbol(edit letters, symbol.lower_ascii()) }
  if letters.is_empty() { fail NotPinyin.empty }

  // After j, q, x and y, pinyin writes ü as u.
  for at in 1..letters.size {
    if letters[at].ascii == 'v' and letters[at - 1].ascii is 'j' | 'q' | 'x' | 'y' {
      letters[at].ascii = 'u'
    }
  }

  letters
}

fn add_symbol(edit letters: List<Letter>, symbol: Char) {
  match symbol {
    'a'..='z' => letters.push(Letter { ascii: u8(Int(symbol)) })
    // Phones and word processors curl an apostrophe as it's typed.
    '\'' | '’' | '‘' | 'ʼ' | ' ' | '-' => end_syllable(edit letters)
    '0'..='9' => {
      digit = Int(symbol) - Int('0')
      tone = Tone.of_number(if digit == 0 { 5 } else { digit }) else fail NotPinyin.unknown_tone
      set_tone(edit letters, tone)
      end_syllable(edit letters)
    }
    ':' | '\u{308}' => {  // The two dots of ü.
      edit last = letters.last() else fail NotPinyin.unknown_symbol
      if last.ascii != 'u' or last.ends_syllable { fail NotPinyin.unknown_symbol }
      last.ascii = 'v'
    }
    else => {
      tone = Tone.all.first_where(each => each.mark == symbol) else fail NotPinyin.unknown_symbol
      set_tone(edit letters, tone)
    }
  }
}

fn end_syllable(edit letters: List<Letter>) {
  if edit letters.last() is some(last) { last.ends_syllable = true }
}

fn set_tone(edit letters: List<Letter>, tone: Tone) {
  edit last = letters.last() else fail NotPinyin.stray_tone
  if last.ends_syllable { fail NotPinyin.stray_tone }
  if last.tone is some(earlier) and earlier != tone { fail NotPinyin.two_tones }
  last.tone = tone
}
