// The rules of NOTES.md from end to end: from the rows of the teacher's lists, through the bytes of
// the dictionary, to the answer. Each module proves its own part, and this joins them.
part of main

// A dictionary that was built opens, and holds just the entries that were put in it. It's sound, so
// no lookup or search of it fails.
pub proof fn reads_back(entries: [Entry]) {
  claim if encoder.encode(entries) returns file {
    dictionary.open(file).is_sound()
      and every entry: Entry { dictionary.open(file).holds(entry) == entries.has(entry) }
  }
}

// A lookup offers the listed words that are learned and fit, and no others.
pub proof fn offers_listed_words(listed: [Entry], typed: [Letter], lesson: Lesson, focus: Lesson?) {
  claim if words.without_repeats(listed) returns kept
      and encoder.encode(kept) returns file
      and offers.look_up(dictionary.open(file), typed, lesson, focus) returns ranked {
    (every offer in ranked {
      listed.has(offer.entry)
        and offer.entry.lesson <= lesson
        and divides(typed, typed.size, offer.entry.reading, offer.initials)
    })
      and every row in listed {
        every initials: Int {
          if row.lesson <= lesson and divides(typed, typed.size, row.reading, initials) {
            any offer in ranked {
              offer.entry.characters == row.characters
                and offer.entry.reading == row.reading
                and offer.initials <= initials
            }
          }
        }
      }
  }

  if words.without_repeats(listed) returns kept { reads_back(kept) }
}

// A character has the readings that it was given in the learned words, and no others.
pub proof fn keeps_listed_readings(listed: [Entry], character: Char, lesson: Lesson) {
  claim if words.without_repeats(listed) returns kept
      and encoder.encode(kept) returns file
      and dictionary.open(file).entries() returns entries
      and readings.uses_of(character, entries, lesson) returns uses {
    (every each in uses {
      listed.has(each.entry)
        and each.entry.lesson <= lesson
        and is_read_as(each.entry, character, each.syllable)
    })
      and every row in listed {
        every at, syllable in row.reading {
          if row.lesson <= lesson and row.characters[at] == character {
            any each in uses {
              each.syllable == syllable and each.entry.characters == row.characters
            }
          }
        }
      }
  }

  if words.without_repeats(listed) returns kept { reads_back(kept) }
}
