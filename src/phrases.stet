// Decides which phrases to offer for a sentence, or where the student is stuck.
import ./divisions { divides }
import ./letters { Letter }
import ./ranking { leads_to, end_of_path }
import ./sentences { Sentence }
import ./shortlist
import ./spans { PlaceSet, Span }
import ./spelled_out { is_spelled_out_from }
import ./syllables { Syllable }
import ./words { Entry, Lesson }

// A word in a phrase, and how many of the sentence's letters are used once it has ended.
pub data Placed { entry: Entry, end: Size }

pub data Phrase {
  words: List<Placed>,
  initials: Int,  // How many of its syllables were typed only by their initials.
}

pub type Answer =
  | offered(phrases: List<Phrase>, has_more: Bool)
  | stuck(at: Size)  // Learned words spell this many of the first letters in full.

pub type Limit = Int where 1 <= it <= 1000

// Returns the words up to a lesson, in the order of their rank, which the lesson in focus leads.
// The rest of this module sees no others, so no later word can change an answer.
pub fn learned_words(entries: [Entry], lesson: Lesson, focus: Lesson?) -> List<Entry> {
  claim every entry: Entry {
    result.has(entry) == (entries.has(entry) and entry.lesson <= lesson)
  }

  entries
    .filter(entry => entry.lesson <= lesson)
    .sorted_by(entry => (entry.lesson != focus, entry.lesson, entry.position))
}

pub fn compose(learned: [Entry], sentence: Sentence, limit: Limit) -> Answer {
  // A phrase has only learned words, and fits just as one word with all its syllables would.
  claim if result is :offered(phrases, _) {
    every phrase in phrases { fits(phrase, learned, sentence.letters) }
  }

  // Letters that are spelled out never stand for initials.
  claim if result is :offered(phrases, _) and is_spelled_out_from(sentence.letters, 0) {
    every phrase in phrases { phrase.initials == 0 }
  }

  claim if result is :offered(phrases, has_more) {
    phrases.size <= limit and (not has_more or phrases.size == limit)
  }

  count = limit + 1  // One more than the limit shows whether it cuts any off.
  candidates = shortlist.of(learned, sentence.letters, count)
  reached = spans.reached_in_full(sentence, candidates)
  is_rest_spelled_out = spelled_out.from_each_letter(sentence.letters)

  // Only the letters decide about initials, so that learning a word can't take a phrase away.
  var phrases = if is_rest_spelled_out[0] {
    best_complete(sentence, candidates, count, reached)
  } else {
    ranking.best(sentence, candidates, count, _ => true).map(found => phrase_of(found, candidates))
  }

  if phrases.is_empty() { return :stuck(stuck_at(reached, is_rest_spelled_out)) }
  has_more = phrases.size > limit
  phrases.truncate(limit)
  :offered(phrases, has_more)
}

// Returns the best `count` of the phrases that have no initials.
fn best_complete(
  sentence: Sentence,
  learned: [Entry],
  count: Size,
  reached: PlaceSet,
) -> List<Phrase> {
  claim every phrase in result {
    fits(phrase, learned, sentence.letters) and phrase.initials == 0
  }

  // A complete phrase has no other places than these, so keeping to them only saves time.
  best = ranking.best(sentence, learned, count, place => reached.has(place))
  var phrases = best.map(found => phrase_of(found, learned))

  // Filtering this late loses nothing. The fewest initials rank first, so a phrase with initials is
  // among the best only if every complete one is too.
  phrases.retain(phrase => phrase.initials == 0)
  phrases
}

fn phrase_of(found: [Span], learned: [Entry]) -> Phrase {
  claim every typed: List<Letter> {
    if leads_to(typed, learned, found, typed.size) { fits(result, learned, typed) }
  }

  phrase = Phrase {
    words: found.map(span => Placed { entry: learned[span.word], end: span.to.at }),
    initials: found.sum(span => span.initials),
  }

  prove every typed: List<Letter> {
    if leads_to(typed, learned, found, typed.size) {
      divides(typed, typed.size, reading_of(phrase.words), phrase.initials)
    }
  } by {
    path_divides(typed, learned, found, typed.size, phrase.words)
  }

  phrase
}

// Returns the longest beginning that's spelled in full and whose rest is spelled out, or else
// simply the longest.
fn stuck_at(reached: PlaceSet, is_rest_spelled_out: [Bool]) -> Size {
  var longest: Size? = none
  for at in reverse 0..is_rest_spelled_out.size {
    if not reached.has_any_at(at) { continue }
    if is_rest_spelled_out[at] { return at }
    if longest is none { longest = at }
  }

  longest else panic("the empty beginning is spelled in full")
}

// The characters, with the sentence's punctuation among them.
pub fn Phrase.text(self, sentence: Sentence) -> Text {
  var text = ""
  for word in @words {
    text.add(word.entry.word())
    if sentence.punctuation[word.end - 1] is some(mark) { text.push_char(mark) }
  }

  text
}

pub fn Phrase.reading(self) -> List<Syllable> {
  claim result == reading_of(@words)

  @words.flat_map(word => word.entry.reading)
}

pub fn Phrase.lesson(self) -> Lesson {
  claim every word in @words { word.entry.lesson <= result }
  claim any word in @words { word.entry.lesson == result }

  @words.map(word => word.entry.lesson).max() else panic("a phrase has a word")
}

// What a phrase is, for the claims.

pub spec fn fits(phrase: Phrase, learned: [Entry], typed: [Letter]) -> Bool {
  (every word in phrase.words { learned.has(word.entry) })
    and divides(typed, typed.size, reading_of(phrase.words), phrase.initials)
}

pub spec fn reading_of(placed: [Placed]) -> [Syllable] {
  placed.flat_map(word => word.entry.reading)
}

proof fn path_divides(typed: [Letter], learned: [Entry], path: [Span], end: Int, placed: [Placed]) {
  require leads_to(typed, learned, path, end), placed.size == path.size
  require every at, span in path { learned.get(span.word) == placed[at].entry }
  claim divides(typed, end, reading_of(placed), path.sum(span => span.initials))
  claim spans.can_follow(typed, reading_of(placed), end_of_path(path))

  last = path.last() else return
  earlier = path[..path.size - 1]
  before = placed[..path.size - 1]
  reading = placed[path.size - 1].entry.reading
  from = end_of_path(earlier)
  path_divides(typed, learned, earlier, from.at, before)
  spans.joins_up(
    typed,
    reading_of(before),
    earlier.sum(span => span.initials),
    from,
    end,
    reading,
    last.initials,
  )
}
