// Reads the pinyin of a phrase, which may have punctuation.
import unicode
import ./letters { Letter }

pub data Sentence {
  letters: List<Letter>,
  punctuation: List<Char?>,  // What follows each letter, in its Chinese form.
} where letters.size == punctuation.size

// Punctuation that has no letter since the start, or since the last punctuation.
pub data StrayPunctuation {}

pub fn parse(text: Str) -> Sentence {
  // The letters, breaks and tones are those that a lookup would read.
  claim if succeeds {
    result.letters == letters.parse(with_breaks(unicode.nfkd(text).char_list()))
  }

  symbols = unicode.nfkd(text).char_list()
  Sentence { letters: letters.parse(with_breaks(symbols)), punctuation: punctuation_of(symbols) }
}

// Writes an apostrophe in place of each punctuation mark.
fn with_breaks(symbols: [Char]) -> Text {
  claim result.char_list()
    == symbols.map(symbol => if symbol is ',' | '.' | '。' | '?' | '!' { '\'' } else { symbol })

  var text = ""
  for symbol in symbols {
    text.push_char(if chinese_form(symbol) is none { symbol } else { '\'' })
  }

  text
}

fn punctuation_of(symbols: [Char]) -> List<Char?> {
  var punctuation = List<Char?>()
  for symbol in symbols {
    if symbol.lower_ascii() is 'a'..='z' { punctuation.push(none) }
    mark = chinese_form(symbol) else continue
    edit last = punctuation.last() else fail StrayPunctuation {}
    if last is not none { fail StrayPunctuation {} }
    last = mark
  }

  punctuation
}

// NFKD has already turned ，？ and ！ into ASCII.
table chinese_form(symbol: Char) -> Char? {
  ','         => '，'
  '.' or '。' => '。'
  '?'         => '？'
  '!'         => '！'
  else        => none
}
