import ./samples { SampleLesson, Word, entries_from, entries_of }

test "ranks of two digits line up, and any initial makes a match one by initials" {
  entry = entries_of(["你好,nǐ hǎo,1"])[0]
  lines = of_offers(List.filled_by(10, at => Offer { entry, initials: at / 4 }))
    .lines()
    .map(line => Text(line))
  expect lines.size == 10
  expect lines[3] == " 4  你好  nǐ hǎo  lesson 1  complete"
  expect lines[4] == " 5  你好  nǐ hǎo  lesson 1  initials"
  expect lines[9] == "10  你好  nǐ hǎo  lesson 1  initials"
}

// The model goes through the lessons one at a time, and sorts nothing. Each row is its cells.
fn model_readings(entries: [words.Entry], character: Char, lesson: Int) -> List<List<Text>> {
  var rows = List<List<Text>>()
  for taught in 0..=lesson {
    for entry in entries.filter(each => each.lesson == taught) {
      for at, each in entry.characters {
        if each != character { continue }
        marked = syllables.with_marks([entry.reading[at]])
        if not rows.any(row => row[0] == marked) { rows.push([marked, "lesson", "{taught}"]) }
        edit row = rows.first_where(row => row[0] == marked) else panic("it was just added")
        row.push_unique(entry.word())
      }
    }
  }

  rows
}

test "a character's printed readings agree with a model" (
  listed: List<Word>,
  lesson: SampleLesson,
) {
  entries = entries_from(listed)
  for character in ['好', '儿'] {
    printed = of_readings(readings.uses_of(character, entries.reversed(), u32(lesson)))
    expect printed.lines().map(line => line.words().map(cell => Text(cell)))
      == model_readings(entries, character, lesson)
  }
}
