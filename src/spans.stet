// Finds the words that can stand at a place in a sentence, and the letters that each would take.
import ./divisions { can_take, cost, divides }
import ./letters { Letter, Tone }
import ./sentences { Sentence }
import ./syllables { Syllable }
import ./words { Entry }

// Where a word can begin. All that it needs to know of the words before it is here.
pub data Place {
  at: Size,                  // How many letters they have used.
  lends_tone: Bool = false,  // An r comes next, typed with the tone of their last syllable.
}

// Numbers the places from 0, in the order of the letters.
pub fn Place.index(self) -> Size {
  2 * @at + if @lends_tone { 1 } else { 0 }
}

pub fn Place.of_index(index: Size) -> Place { Place { at: index / 2, lends_tone: index % 2 == 1 } }

pub fn place_count(sentence: Sentence) -> Size { 2 * (sentence.letters.size + 1) }

// Some of one sentence's places.
pub type PlaceSet { by_index: List<Bool> }

pub fn PlaceSet.has(self, place: Place) -> Bool { @by_index[place.index()] }

// Whether it has either of the two places that come after this many letters.
pub fn PlaceSet.has_any_at(self, at: Size) -> Bool {
  @has(Place { at }) or @has(Place { at, lends_tone: true })
}

fn place_after_word(typed: [Letter], at: Size, word: Entry) -> Place {
  tone = word.reading[word.reading.size - 1].tone
  Place { at, lends_tone: typed.get(at) is some(next) and next.ascii == 'r' and next.tone == tone }
}

// A word that takes the letters up to a place, with as few initials as it can.
pub data Span {
  word: Size,  // Its index among the words that were given.
  to: Place,
  initials: Size,
}

// A way to divide letters among a word's first syllables.
data Cut { end: Size, initials: Size }

pub fn starting_at(sentence: Sentence, learned: [Entry], from: Place) -> List<Span> {
  claim every span in result { is_span(sentence.letters, learned, from, span) }

  typed = sentence.letters
  first = typed.get(from.at) else return []
  var found = List<Span>(), cuts = List<Cut>(), next = List<Cut>()
  for word, entry in learned {
    if entry.reading[0].spelling[0] != first.ascii { continue }

    cuts.clear()
    cuts.push(Cut { end: from.at, initials: 0 })
    var previous = if from.lends_tone { first.tone } else { none }
    for at, syllable in entry.reading {
      invariant previous == tone_after(typed, from, entry.reading[..at])
      invariant every cut in cuts {
        takes(typed, from, cut.end, entry.reading[..at], cut.initials)
      }

      advance(typed, cuts, previous, syllable, edit next)
      swap(edit cuts, edit next)
      previous = syllable.tone
      if cuts.is_empty() { break }
    }

    for cut in cuts {
      if sentence.punctuation[from.at..cut.end - 1].any(mark => mark is not none) { continue }
      found.push(Span { word, to: place_after_word(typed, cut.end, entry), initials: cut.initials })
    }
  }

  found
}

// Returns the places that words can lead to from the start, with no initials.
pub fn reached_in_full(sentence: Sentence, learned: [Entry]) -> PlaceSet {
  var is_reached = List.filled(place_count(sentence), false)
  is_reached[0] = true
  for index in 0..is_reached.size {
    if not is_reached[index] { continue }
    for span in starting_at(sentence, learned, Place.of_index(index)) {
      if span.initials == 0 { is_reached[span.to.index()] = true }
    }
  }

  PlaceSet { by_index: is_reached }
}

// Does what divisions.advance does, but into a list that's used again. This can run for each
// syllable of every word at every letter, and a new Map each time takes twice as long.
fn advance(
  typed: [Letter],
  cuts: [Cut],
  previous: Tone?,
  syllable: Syllable,
  edit next: List<Cut>,
) {
  claim every longer in next {
    any cut in cuts {
      can_take(typed, cut.end, longer.end, previous, syllable)
        and longer.initials == cut.initials + cost(longer.end - cut.end, syllable)
    }
  }

  next.clear()
  for cut in cuts {
    carried = divisions.carried_tone(typed, cut.end, previous, syllable)
    for size in 1..min(syllable.spelling.size, typed.size - cut.end) + 1 {
      end = cut.end + size
      if typed[end - 1].ascii != syllable.spelling[size - 1] { break }
      if not divisions.fits(typed[cut.end..end], syllable, carried) { continue }
      initials = if size == syllable.spelling.size { cut.initials } else { cut.initials + 1 }
      next.push(Cut { end, initials })
    }
  }

  if cuts.size > 1 {
    next.sort_by(cut => (cut.end, cut.initials))
    next.dedup_by(cut => cut.end)
  }
}

// What a span is, for the claims.

pub spec fn is_span(typed: [Letter], learned: [Entry], from: Place, span: Span) -> Bool {
  learned.get(span.word) is some(entry)
    and takes(typed, from, span.to.at, entry.reading, span.initials)
    and can_follow(typed, entry.reading, span.to)
}

// Whether the tone that a place lends, if any, is that of the reading's last syllable.
pub spec fn can_follow(typed: [Letter], reading: [Syllable], place: Place) -> Bool {
  not place.lends_tone or typed.get(place.at) is some(next) and next.tone == reading.last()?.tone
}

// This is `divides`, for the letters from a place on.
spec fn takes(typed: [Letter], from: Place, end: Int, reading: [Syllable], initials: Int) -> Bool {
  last = reading.last() else return end == from.at and initials == 0
  earlier = reading[..reading.size - 1]
  any cut in 0..end {
    can_take(typed, cut, end, tone_after(typed, from, earlier), last)
      and takes(typed, from, cut, earlier, initials - cost(end - cut, last))
  }
}

spec fn tone_after(typed: [Letter], from: Place, reading: [Syllable]) -> Tone? {
  if reading.last() is some(last) { return last.tone }
  if from.lends_tone and typed.get(from.at) is some(first) { first.tone } else { none }
}

// Words that take letters one after another divide them as one long word would.
pub proof fn joins_up(
  typed: [Letter],
  before: [Syllable],
  so_far: Int,
  from: Place,
  end: Int,
  reading: [Syllable],
  initials: Int,
) {
  require divides(typed, from.at, before, so_far), can_follow(typed, before, from)
  require takes(typed, from, end, reading, initials)
  decreases reading.size
  claim divides(typed, end, before + reading, so_far + initials)

  last = reading.last() else return
  earlier = reading[..reading.size - 1]
  cut = range_list(0, end).first_where(cut => {
    can_take(typed, cut, end, tone_after(typed, from, earlier), last)
      and takes(typed, from, cut, earlier, initials - cost(end - cut, last))
  }) else never

  joins_up(typed, before, so_far, from, cut, earlier, initials - cost(end - cut, last))
}
