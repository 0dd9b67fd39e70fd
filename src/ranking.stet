// Finds the best few of the phrases that fit a sentence. There can be far too many to list, so this
// works back from the end, and keeps only the best few ways to finish from each place. A way that's
// dropped there is never missed, since whatever words lead to it lead to enough better ones too.
import ./letters { Letter }
import ./sentences { Sentence }
import ./spans { Place, Span, is_span }
import ./syllables { Syllable }
import ./words { Entry }

// A way to finish the sentence from some place.
data Way {
  initials: Size = 0,
  word_count: Size = 0,
  step: Step? = none,  // The way from the end of the sentence has none.
}

// A way's first word, and the rank of its rest among the ways from where that word ends.
data Step { span: Span, rank: Size }

// `ending` numbers the way's characters and reading, whichever words make them.
data Kept { way: Way, ending: Size }

// Each character and syllable that has been put before an ending, and the ending that it makes.
// Ending 0 is the empty one.
type Endings { numbers: Map<(Char, Syllable, Size), Size> = Map() }

// The ways that are kept from each place, by its index, best first.
type Table { ways: List<List<Kept>> }

// Returns the words of up to `count` phrases, best first. Of two words, the one that's earlier in
// `learned` is the better. A phrase's words begin and end only at places that `is_allowed`.
pub fn best(
  sentence: Sentence,
  learned: [Entry],
  count: Size,
  is_allowed: fn(Place) -> Bool,
) -> List<List<Span>> {
  claim every path in result {
    leads_to(sentence.letters, learned, path, sentence.letters.size)
  }

  end = Place { at: sentence.letters.size }
  if not is_allowed(end) { return [] }

  var table = Table { ways: List.filled(spans.place_count(sentence), List<Kept>()) }
  var endings = Endings {}
  table.ways[end.index()] = [Kept { way: Way {}, ending: 0 }]
  for index in reverse 0..end.index() {
    invariant table.is_sound(sentence.letters, learned)

    place = Place.of_index(index)
    if not is_allowed(place) { continue }
    first_words = spans.starting_at(sentence, learned, place)
    table.ways[index] = table.merge(first_words, learned, count, edit endings)
  }

  table.ways[0].map(kept => table.spans_of(kept.way))
}

// Returns the best ways that begin with one of these words. The ways for each word are already in
// order, so the queue only needs the next of each.
fn Table.merge(
  self,
  first_words: [Span],
  learned: [Entry],
  count: Size,
  edit endings: Endings,
) -> List<Kept> {
  claim every each in result { begins_with_one_of(each.way, first_words) }

  firsts = first_words.filter_map(span => @way_by(Step { span, rank: 0 }))
  var queue = Heap.of(firsts, (a, b) => @is_better(a, b))
  var kept = List<Kept>(), seen = Set<Size>()
  while kept.size < count {
    invariant every each in queue.items() { begins_with_one_of(each, first_words) }

    way = queue.pop((a, b) => @is_better(a, b)) else break
    step = way.step else panic("a queued way has a first word")
    ending = endings.with_word(learned[step.span.word], @rest(step).ending)
    if not seen.has(ending) {
      seen.add(ending)
      kept.push(Kept { way, ending })
    }

    if @way_by(Step { ..step, rank: step.rank + 1 }) is some(next) {
      queue.push(next, (a, b) => @is_better(a, b))
    }
  }

  kept
}

// Returns none if there aren't that many ways to go on from the word.
fn Table.way_by(self, step: Step) -> Way? {
  rest = try @ways[step.span.to.index()].get(step.rank)
  Way {
    initials: step.span.initials + rest.way.initials,
    word_count: rest.way.word_count + 1,
    step,
  }
}

fn Table.rest(self, step: Step) -> Kept { @ways[step.span.to.index()][step.rank] }

fn Table.is_better(self, first: Way, second: Way) -> Bool {
  if first.initials != second.initials { return first.initials < second.initials }
  if first.word_count != second.word_count { return first.word_count < second.word_count }

  // If all the words are the same, the first that takes more letters decides.
  var takes_more: Bool? = none
  var left = first.step, right = second.step
  while left is some(one) and right is some(other) and one != other {
    if one.span.word != other.span.word { return one.span.word < other.span.word }
    if takes_more is none and one.span.to.at != other.span.to.at {
      takes_more = one.span.to.at > other.span.to.at
    }

    left = @rest(one).way.step
    right = @rest(other).way.step
  }

  takes_more == true
}

fn Table.spans_of(self, way: Way) -> List<Span> {
  claim every typed: List<Letter>, learned: List<Entry> {
    if @is_sound(typed, learned) and goes_on(typed, learned, Place { at: 0 }, way.step) {
      leads_to(typed, learned, result, typed.size)
    }
  }

  var found = List<Span>(), next = way.step
  while next is some(step) {
    invariant every typed: List<Letter>, learned: List<Entry> {
      if @is_sound(typed, learned) and goes_on(typed, learned, Place { at: 0 }, way.step) {
        leads_to(typed, learned, found, end_of_path(found).at)
          and goes_on(typed, learned, end_of_path(found), next)
      }
    }

    found.push(step.span)
    next = @rest(step).way.step
  }

  found
}

fn Endings.with_word(edit self, word: Entry, rest: Size) -> Size {
  var ending = rest
  for at, character in reverse word.characters {
    unused = @numbers.size + 1
    ending = @numbers.get_or_insert((character, word.reading[at], ending), unused)
  }

  ending
}

// What a way is, for the claims.

// Whether the spans follow one another from the start, and take the first `end` letters.
pub spec fn leads_to(typed: [Letter], learned: [Entry], path: [Span], end: Int) -> Bool {
  last = path.last() else return end == 0
  earlier = path[..path.size - 1]
  last.to.at == end
    and is_span(typed, learned, end_of_path(earlier), last)
    and leads_to(typed, learned, earlier, end_of_path(earlier).at)
}

pub spec fn end_of_path(path: [Span]) -> Place { path.last()?.to else Place { at: 0 } }

spec fn Table.is_sound(self, typed: [Letter], learned: [Entry]) -> Bool {
  every index, ways in @ways {
    every kept in ways {
      goes_on(typed, learned, Place.of_index(index), kept.way.step)
    }
  }
}

spec fn goes_on(typed: [Letter], learned: [Entry], from: Place, next: Step?) -> Bool {
  if next is some(step) { is_span(typed, learned, from, step.span) } else { from.at == typed.size }
}

spec fn begins_with_one_of(way: Way, first_words: [Span]) -> Bool {
  way.step is some(step) and first_words.has(step.span)
}
