import ./samples { Word, entries_from, entries_of }

// Writes each span as its word, where it ends, a + if it lends its tone, and its initials.
fn shown(rows: [Str], text: Str, from: Place) -> List<Text> {
  learned = entries_of(rows)
  starting_at(sentences.parse(text), learned, from).map(span => {
    lends = if span.to.lends_tone { "+" } else { "" }
    "{learned[span.word].word()} {span.to.at}{lends} {span.initials}"
  })
}

test "a word is found once for each place where it can end" {
  rows = ["中,zhōng,1", "好,hǎo,1", "中国,Zhōngguó,1"]
  expect shown(rows, "azhongg", Place { at: 1 }) == ["中 2 1", "中 3 1", "中 6 0", "中国 7 1"]
  expect shown(rows, "azhongg", Place { at: each(0, 7) }) == []
}

test "a word can run across a break, but not across punctuation" {
  rows = ["西安,Xī'ān,1", "先,xiān,1"]
  expect shown(rows, "xi an.", Place { at: 0 }) == ["西安 3 1", "西安 4 0", "先 1 1"]
  expect shown(rows, "xi,an", Place { at: 0 }) == ["先 1 1"]
}

test "the r of 儿 can carry the tone of the word before it" {
  rows = ["哪,nǎ,1", "那,nà,1", "儿,r,1"]
  expect shown(rows, "nr3", Place { at: 0 }) == ["哪 1+ 1", "那 1 1"]
  expect shown(rows, "nr3", Place { at: 1, lends_tone: true }) == ["儿 2 0"]
  expect shown(rows, "nr3", Place { at: 1 }) == []
  expect shown(rows, "n'r3", Place { at: 1, lends_tone: true }) == []
}

test "a word takes just the letters that a lookup would give it" (
  word: Word,
  tail: samples.SampleSpelling,
) {
  learned = entries_from([word])
  text = word.parts.map(part => part.spelling.name + if part.has_r { "r" } else { "" }).join("")
  for typed in [text + tail.name, text.replace("an", "a"), text.replace("a", "") + "n"] {
    sentence = sentences.parse(typed)
    found = starting_at(sentence, learned, Place { at: 0 })
    for end in 0..=sentence.letters.size {
      fewest = divisions.fewest_initials(sentence.letters[..end], learned[0].reading)
      expect found.filter(span => span.to.at == end).map(span => Int(span.initials))
        == if fewest is some(initials) { [initials].list() } else { [] }
    }
  }
}

test "a place is reached in full only if words lead to it with no initials" {
  learned = entries_of(["哪,nǎ,1", "安,ān,1", "南,nán,1"])
  sentence = sentences.parse("nannar3")
  reached = reached_in_full(sentence, learned)
  places = List.filled_by(place_count(sentence), index => Place.of_index(index))
  expect places.filter(place => reached.has(place))
    == [Place { at: 0 }, Place { at: 2 }, Place { at: 3 }, Place { at: 5, lends_tone: true }]
}

test "a word that can take the same letters in two ways counts the fewer initials" {
  expect shown(["安那南,ān nà nán,1"], "annan", Place { at: 0 }) == ["安那南 3 3", "安那南 5 1"]
}
