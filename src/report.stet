// Lays out answers for the terminal.
import unicode
import ./offers { Offer }
import ./readings { Use }
import ./syllables

pub fn of_offers(ranked: [Offer]) -> Text {
  var rows = List<List<Text>>()
  for index, offer in ranked {
    rows.push([
      "{index + 1}",
      offer.entry.word(),
      syllables.with_marks(offer.entry.reading),
      "lesson {offer.entry.lesson}",
      if offer.initials == 0 { "complete" } else { "initials" },
    ])
  }

  unicode.format_table(rows, [:right])
}

// A row for each reading, in the order they're taught, with its first lesson and its words.
pub fn of_readings(uses: [Use]) -> Text {
  in_order = uses.sorted_by(each => (each.entry.lesson, each.entry.position))
  var rows = List<List<Text>>()
  for syllable, group in in_order.group_by(each => each.syllable) {
    rows.push([
      syllables.with_marks([syllable]),
      "lesson {group[0].entry.lesson}",
      Set.of(group.map(each => each.entry.word())).keys().join(" "),
    ])
  }

  unicode.format_table(rows, [])
}
