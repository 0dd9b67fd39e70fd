// Finds the ways that a character is read.
import ./syllables { Syllable }
import ./words { Entry, Lesson }

// A word in which the character is read as `syllable`.
pub data Use { syllable: Syllable, entry: Entry }

// Returns every use of the character in the words up to a lesson.
pub fn uses_of(character: Char, entries: [Entry], lesson: Lesson) -> List<Use> {
  claim every each in result { each.entry.lesson <= lesson }

  // No word or reading is made up, or taken from another character.
  claim every each in result {
    entries.has(each.entry) and is_read_as(each.entry, character, each.syllable)
  }

  claim every entry in entries {
    every at in 0..entry.characters.size {
      if entry.lesson <= lesson and entry.characters[at] == character {
        any each in result { each.syllable == entry.reading[at] and each.entry == entry }
      }
    }
  }

  var found = List<Use>()
  for entry in entries {
    if entry.lesson > lesson { continue }
    for syllable in readings_in(entry, character) { found.push(Use { syllable, entry }) }
  }

  found
}

// One word can read a character in two ways, as xiè xie does.
fn readings_in(entry: Entry, character: Char) -> List<Syllable> {
  claim every syllable in result { is_read_as(entry, character, syllable) }
  claim every at in 0..entry.characters.size {
    if entry.characters[at] == character { result.has(entry.reading[at]) }
  }

  var found = List<Syllable>()
  for at, each in entry.characters {
    if each == character { found.push_unique(entry.reading[at]) }
  }

  found
}

pub spec fn is_read_as(entry: Entry, character: Char, syllable: Syllable) -> Bool {
  any at in 0..entry.characters.size {
    entry.characters[at] == character and entry.reading[at] == syllable
  }
}
