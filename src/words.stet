// The words that a class learns.
import unicode
import ./syllables { Syllable }

pub type Lesson = u32

// A word with one of its readings. A word that's read in two ways has two entries.
pub data Entry {
  characters: List<Char>,
  reading: List<Syllable>,
  lesson: Lesson,
  position: u32,  // Where it came in the teacher's lists, counting from 0.
} where characters.size == reading.size and reading.size > 0

// The radicals that NFKC gets wrong for a class, each followed by its character.
// - NFKC leaves most of them alone. Those pairs are Unicode's Equivalent_Unified_Ideograph, less
//   the ones whose character is above U+FFFF, which few fonts have.
// - The last line has three that NFKC would make 戶, 黃 and 靑, though they're printed like the
//   simplified forms.
const radicals_text: Str = embed "radicals.txt"

const radicals: Map<Char, Char> =
  Map.of(radicals_text.words().map(pair => pair.char_list()), pair => (pair[0], pair[1]))

// Text that's copied from a PDF often has a radical, such as ⼈, where 人 was meant. They look the
// same, so a character's readings would otherwise be split between the two.
pub fn characters_of(word: Str) -> List<Char> {
  var replaced = ""
  for character in word.chars { replaced.push_char(radicals.get(character) else character) }
  unicode.nfkc(replaced).char_list()
}

pub fn Entry.word(self) -> Text {
  claim result.char_list() == @characters

  var text = ""
  for character in @characters { text.push_char(character) }
  text
}

// Keeps one entry for each reading of each word: the first of those with the earliest lesson.
pub fn without_repeats(entries: [Entry]) -> List<Entry> {
  // No reading is lost or put off to a later lesson, and none is made up or brought forward.
  claim every entry in entries {
    any kept in result {
      kept.characters == entry.characters
        and kept.reading == entry.reading
        and kept.lesson <= entry.lesson
    }
  }

  claim every kept in result { entries.has(kept) }

  // No two of those that are kept are repeats.
  claim every later in 0..result.size {
    every earlier in 0..later {
      result[earlier].characters != result[later].characters
        or result[earlier].reading != result[later].reading
    }
  }

  var earliest = Map<(List<Char>, List<Syllable>), Entry>()
  for entry in entries {
    invariant every key, kept in earliest { key == (kept.characters, kept.reading) }

    key = (entry.characters, entry.reading)
    if earliest.get(key) is some(kept) and kept.lesson <= entry.lesson { continue }
    earliest[key] = entry
  }

  earliest.values()
}
