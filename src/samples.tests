// Helpers that several modules' tests share.
import ./syllables
import ./word_list
import ./words { Entry }

// Reads rows of the form word,pinyin,lesson.
pub fn entries_of(rows: [Str]) -> List<Entry> {
  var entries = List<Entry>()
  mistakes = word_list.read_into(edit entries, "word,pinyin,lesson\n" + rows.join("\n"))
  if not mistakes.is_empty() { panic("a sample has a mistake") }
  entries
}

pub fn row_of(entry: Entry) -> Text {
  "{entry.word()},{syllables.with_marks(entry.reading)},{entry.lesson}"
}
