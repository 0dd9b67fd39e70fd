// Lays out answers for the terminal.
import unicode
import ./offers { Offer }
import ./phrases { Phrase }
import ./readings { Use }
import ./sentences { Sentence }
import ./syllables { Syllable }
import ./words { Lesson }

// One way that a character is read, with the lesson that first teaches it and its words.
type Reading { syllable: Syllable, lesson: Lesson, words: List<Text> }

pub fn of_offers(ranked: [Offer]) -> Text {
  // Each offer has a row, in the same order, and the ranks count up from 1.
  claim any unicode.format_table(rows, _) returned table {
    result == table and rows.size == ranked.size and every index, row in rows {
      row.size == 5
        and row[0].to_int() == index + 1
        and row[1].char_list() == ranked[index].entry.characters
        and row[2] == syllables.with_marks(ranked[index].entry.reading)
        and row[3] == "lesson {ranked[index].entry.lesson}"
        and (row[4] == "complete") == (ranked[index].initials == 0)
        and (row[4] == "initials") == (ranked[index].initials != 0)
    }
  }

  var rows = List<List<Text>>()
  for index, offer in ranked {
    entry = offer.entry
    rows.push(ranked_row(index + 1, entry.word(), entry.reading, entry.lesson, offer.initials))
  }

  unicode.format_table(rows, [:right])
}

pub fn of_phrases(ranked: [Phrase], sentence: Sentence) -> Text {
  // Each phrase has a row, in the same order, and the ranks count up from 1.
  claim any unicode.format_table(rows, _) returned table {
    result == table and rows.size == ranked.size and every index, row in rows {
      row.size == 5
        and row[0].to_int() == index + 1
        and row[1] == ranked[index].text(sentence)
        and row[2] == syllables.with_marks(ranked[index].reading())
        and row[3] == "lesson {ranked[index].lesson()}"
        and row[4] == if ranked[index].initials == 0 { "complete" } else { "initials" }
    }
  }

  var rows = List<List<Text>>()
  for index, phrase in ranked {
    text = phrase.text(sentence)
    rows.push(ranked_row(index + 1, text, phrase.reading(), phrase.lesson(), phrase.initials))
  }

  unicode.format_table(rows, [:right])
}

// The cells that a word or a phrase is offered in.
fn ranked_row(
  rank: Int,
  take text: Text,
  reading: [Syllable],
  lesson: Lesson,
  initials: Int,
) -> List<Text> {
  claim result.size == 5
    and result[0].to_int() == rank
    and result[1] == text
    and result[2] == syllables.with_marks(reading)
    and result[3] == "lesson {lesson}"
    and result[4] == if initials == 0 { "complete" } else { "initials" }

  label = if initials == 0 { "complete" } else { "initials" }
  ["{rank}", text, syllables.with_marks(reading), "lesson {lesson}", label]
}

// A row for each reading, in the order they're taught, with its first lesson and its words.
pub fn of_readings(uses: [Use]) -> Text {
  claim any unicode.format_table(rows, _) returned table {
    result == table
      and rows.size == readings_of(uses).size
      and every index, reading in readings_of(uses) {
        rows[index].size == 3
          and rows[index][0] == syllables.with_marks([reading.syllable])
          and rows[index][1] == "lesson {reading.lesson}"
      }
  }

  var rows = List<List<Text>>()
  for reading in readings_of(uses) {
    rows.push([
      syllables.with_marks([reading.syllable]),
      "lesson {reading.lesson}",
      reading.words.join(" "),
    ])
  }

  unicode.format_table(rows, [])
}

fn readings_of(uses: [Use]) -> List<Reading> {
  // No reading is left out, or put off to a later lesson.
  claim every each in uses {
    any reading in result {
      reading.syllable == each.syllable and reading.lesson <= each.entry.lesson
    }
  }

  // None is made up or brought forward.
  claim every reading in result {
    any each in uses {
      reading.syllable == each.syllable and reading.lesson == each.entry.lesson
    }
  }

  in_order = uses.sorted_by(each => (each.entry.lesson, each.entry.position))
  prove every j in 0..in_order.size {
    every i in 0..j { in_order[i].entry.lesson <= in_order[j].entry.lesson }
  }

  groups = in_order.group_by(each => each.syllable)
  prove every _, group in groups {
    every each in group { group[0].entry.lesson <= each.entry.lesson }
  }

  prove every each in uses { in_order.has(each) }
  prove every each in uses { groups.get(each.syllable) is some(group) and group.has(each) }
  prove every each in uses {
    groups.get(each.syllable) is some(group) and group[0].entry.lesson <= each.entry.lesson
  }

  groups.map((syllable, group) => Reading {
    syllable,
    lesson: group[0].entry.lesson,
    words: Set.of(group.map(each => each.entry.word())).keys(),
  })
}
