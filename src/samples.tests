// Helpers that several modules' tests share.
import ./syllables { Syllable }
import ./word_list
import ./words { Entry }

// Reads rows of the form word,pinyin,lesson.
pub fn entries_of(rows: [Str]) -> List<Entry> {
  var entries = List<Entry>()
  mistakes = word_list.read_into(edit entries, "word,pinyin,lesson\n" + rows.join("\n"))
  if not mistakes.is_empty() { panic("a sample has a mistake") }
  entries
}

pub fn row_of(entry: Entry) -> Text {
  "{entry.word()},{syllables.with_marks(entry.reading)},{entry.lesson}"
}

// Writes a reading as in "na3 r5".
pub fn with_digits(reading: [Syllable]) -> Text {
  reading.map(each => "{each.spelling.utf8_lossy()}{each.tone.number}").join(" ")
}

// The advice for a row that has fewer cells than its header.
pub const mend_short_row = "give it a cell for each column, even an empty one"

// Generated words use a few spellings that overlap in awkward ways, and a few tones, characters and
// lessons. A part is one character with its syllable, which the r of 儿 may follow.
pub type SampleSpelling = a | an | n | na | nan | xi | xian | za | zha | ha | e | er | ru
pub type SampleTone = Int where 3 <= it <= 5
pub type Glyph = Int where 0 <= it <= 2
pub data Part { glyph: Glyph, spelling: SampleSpelling, tone: SampleTone, has_r: Bool = false }
pub type Parts = List<Part> where 1 <= it.size <= 3
pub type SampleLesson = Int where 0 <= it <= 3
pub data Word { parts: Parts, lesson: SampleLesson }

pub fn Word.characters(self) -> Text {
  @parts.map(part => ["一", "好", "𠮷"][part.glyph] + if part.has_r { "儿" } else { "" }).join("")
}

pub fn Word.pinyin(self, before_r: Str = "") -> Text {
  r = "{before_r}r5"
  @parts.map(part => "{part.spelling.name}{part.tone}" + if part.has_r { r } else { "" }).join(" ")
}

pub fn entries_from(generated: [Word]) -> List<Entry> {
  rows = generated.map(word => "{word.characters()},{word.pinyin()},{word.lesson}")
  entries_of(rows.map(row => row[..]))
}

// The combining accent for a generated tone. The neutral tone has none.
pub fn mark_of(tone: Int?) -> Str {
  if tone == 3 { "\u{30c}" } else if tone == 4 { "\u{300}" } else { "" }
}
