// Lays out answers for the terminal.
import unicode
import ./offers { Offer }
import ./syllables

pub fn of_offers(ranked: [Offer]) -> Text {
  var rows = List<List<Text>>()
  for index, offer in ranked {
    rows.push([
      "{index + 1}",
      offer.entry.word(),
      syllables.with_marks(offer.entry.reading),
      "lesson {offer.entry.lesson}",
      if offer.initials == 0 { "complete" } else { "initials" },
    ])
  }

  unicode.format_table(rows, [:right])
}
