// Mandarin's syllables, and how they're written with tone marks.
import unicode
import ./letters { Tone }

pub const max_spelling_size = 6  // As in zhuang.

// Every syllable without its tone, with v for ü. The last line has the interjections that have no
// vowel, and the r of 哪儿.
const spellings_text: [u8] = embed "spellings.txt"
pub const spellings: Set<List<u8>> = Set.of(spellings_text.words().map(word => copy word))

pub const vowels = ascii_set("aeiouv")

pub type Spelling = List<u8> where 1 <= it.size <= max_spelling_size

pub type Syllable { pub readonly spelling: Spelling, pub readonly tone: Tone }
  // A dictionary's reader refuses any other spelling, and takes a zero as the end of one.
  claim is_mandarin(@spelling)

// Returns none unless Mandarin has this spelling.
pub fn Syllable.of(spelling: [u8], tone: Tone) -> Syllable? {
  claim every syllable: Syllable {
    if syllable.spelling == spelling and syllable.tone == tone { result == syllable }
  }

  if spelling.has(0) or not spellings.has(spelling) { return none }
  Syllable { spelling: try Spelling.of(copy spelling), tone }
}

// For a caller that has already found the spelling among Mandarin's.
pub fn Syllable.new(take spelling: Spelling, tone: Tone) -> Syllable {
  proved require is_mandarin(spelling)

  Syllable { spelling, tone }
}

pub fn Syllable.set_tone(edit self, tone: Tone) { @tone = tone }

// Whether this is the r of 儿, which is spoken as the end of the syllable before it. The spelling
// isn't enough, since an old dictionary may store an r with a tone, which is a syllable like any
// other.
pub fn Syllable.is_suffix(self) -> Bool { is_suffix_spelling(@spelling) and @tone == :neutral }

// In a list, the syllable r is always that of 儿, and a tone on it belongs to the syllable before.
// So a list's reader goes by the spelling alone.
pub fn is_suffix_spelling(spelling: [u8]) -> Bool { spelling == "r".bytes }

// Writes a reading with tone marks, as in "nǐ hǎo". The r of 儿 joins the syllable before it.
pub fn with_marks(reading: [Syllable]) -> Text {
  var text = ""
  for syllable in reading {
    if not text.is_empty() and not syllable.is_suffix() { text.add(" ") }
    marked = marked_position(syllable.spelling)
    for at, letter in syllable.spelling {
      text.push_char(if letter == 'v' { 'ü' } else { Char(letter) })
      if at == marked and syllable.tone.mark is some(mark) { text.push_char(mark) }
    }
  }

  unicode.nfc(text)
}

// The mark goes on a, e or o, in that order, or else on the last vowel, or else on m or n.
fn marked_position(spelling: [u8]) -> Int {
  vowel = spelling.find('a')
    else spelling.find('e')
    else spelling.find('o')
    else spelling.find_last_where(letter => vowels.has(letter))
  vowel else if spelling.starts_with("h") { 1 } else { 0 }
}

pub spec fn is_mandarin(spelling: Spelling) -> Bool {
  spellings.has(spelling) and not spelling.has(0)
}
