// Decides which phrases to offer for a sentence, or where the student is stuck.
import ./divisions { divides }
import ./letters { Letter }
import ./ranking { leads_to, place_after }
import ./sentences { Sentence }
import ./shortlist
import ./spans { Place, Span }
import ./spelled_out { is_spelled_out_from }
import ./syllables { Syllable }
import ./words { Entry, Lesson }

// A word in a phrase, and how many of the sentence's letters are used once it has ended.
pub data Placed { entry: Entry, end: Size }

pub data Phrase {
  words: List<Placed>,
  initials: Int,  // How many of its syllables were typed only by their initials.
}

pub type Answer =
  | offered(phrases: List<Phrase>, has_more: Bool)
  | stuck(at: Size)  // Learned words spell this many of the first letters in full.

pub type Limit = Int where 1 <= it <= 1000

// Returns the words up to a lesson, in the order of their rank, which the lesson in focus leads.
// The rest of this module sees no others, so no later word can change an answer.
pub fn learned_words(entries: [Entry], lesson: Lesson, focus: Lesson?) -> List<Entry> {
  claim every entry: Entry {
    result.has(entry) == (entries.has(entry) and entry.lesson <= lesson)
  }

  entries
    .filter(entry => entry.lesson <= lesson)
    .sorted_by(entry => (entry.lesson != focus, entry.lesson, entry.position))
}

pub fn compose(learned: [Entry], sentence: Sentence, limit: Limit) -> Answer {
  // A phrase has only learned words, and fits just as one word with all its syllables would.
  claim if result is :offered(phrases, _) {
    every phrase in phrases { fits(phrase, learned, sentence.letters) }
  }

  // Letters that are spelled out never stand for initials.
  claim if result is :offered(phrases, _) and is_spelled_out_from(sentence.letters, 0) {
    every phrase in phrases { phrase.initials == 0 }
  }

  claim if result is :offered(phrases, has_more) {
    phrases.size <= limit and (not has_more or phrases.size == limit)
  }

  count = limit + 1  // One more than the limit shows whether it cuts any off.
  candidates = shortlist.of(learned, sentence.letters, count)
  is_in_full = spans.spelled_in_full(sentence, candidates)
  is_spelled_out = spelled_out.from_each_letter(sentence.letters)
  has_complete = is_in_full[Place { at: sentence.letters.size }.index()]

  // Only the letters decide this, so that learning a word can't take a phrase away.
  allows_initials = not is_spelled_out[0]
  if not (allows_initials or has_complete) { return :stuck(stuck_at(is_in_full, is_spelled_out)) }

  best = ranking.best(sentence, candidates, count, index => allows_initials or is_in_full[index])
  if best.is_empty() { return :stuck(stuck_at(is_in_full, is_spelled_out)) }

  var phrases = best.map(found => phrase_of(found, candidates))
  if not allows_initials { phrases.retain(phrase => phrase.initials == 0) }
  has_more = phrases.size > limit
  phrases.truncate(limit)
  :offered(phrases, has_more)
}

fn phrase_of(found: [Span], learned: [Entry]) -> Phrase {
  claim every typed: List<Letter> {
    if leads_to(typed, learned, found, typed.size) { fits(result, learned, typed) }
  }

  phrase = Phrase {
    words: found.map(span => Placed { entry: learned[span.word], end: span.to.at }),
    initials: found.sum(span => span.initials),
  }

  prove every typed: List<Letter> {
    if leads_to(typed, learned, found, typed.size) {
      divides(typed, typed.size, reading_of(phrase.words), phrase.initials)
    }
  } by {
    path_divides(typed, learned, found, typed.size, phrase.words)
  }

  phrase
}

// Returns the longest beginning that's spelled in full and whose rest is spelled out, or else
// simply the longest.
fn stuck_at(is_in_full: [Bool], is_spelled_out: [Bool]) -> Size {
  var longest: Size? = none
  for index in reverse 0..is_in_full.size {
    if not is_in_full[index] { continue }
    at = Place.of_index(index).at
    if is_spelled_out[at] { return at }
    if longest is none { longest = at }
  }

  longest else panic("the empty beginning is spelled in full")
}

// The characters, with the sentence's punctuation among them.
pub fn Phrase.text(self, sentence: Sentence) -> Text {
  var text = ""
  for word in @words {
    text.add(word.entry.word())
    if sentence.punctuation[word.end - 1] is some(mark) { text.push_char(mark) }
  }

  text
}

pub fn Phrase.reading(self) -> List<Syllable> {
  claim result == reading_of(@words)

  @words.flat_map(word => word.entry.reading)
}

pub fn Phrase.lesson(self) -> Lesson {
  claim every word in @words { word.entry.lesson <= result }
  claim any word in @words { word.entry.lesson == result }

  @words.map(word => word.entry.lesson).max() else panic("a phrase has a word")
}

// What a phrase is, for the claims.

pub spec fn fits(phrase: Phrase, learned: [Entry], typed: [Letter]) -> Bool {
  (every word in phrase.words { learned.has(word.entry) })
    and divides(typed, typed.size, reading_of(phrase.words), phrase.initials)
}

pub spec fn reading_of(placed: [Placed]) -> [Syllable] {
  placed.flat_map(word => word.entry.reading)
}

proof fn path_divides(typed: [Letter], learned: [Entry], path: [Span], end: Int, placed: [Placed]) {
  require leads_to(typed, learned, path, end), placed.size == path.size
  require every at, span in path { learned.get(span.word) == placed[at].entry }
  claim divides(typed, end, reading_of(placed), path.sum(span => span.initials))
  claim spans.can_follow(typed, reading_of(placed), place_after(path))

  last = path.last() else return
  earlier = path[..path.size - 1]
  before = placed[..path.size - 1]
  reading = placed[path.size - 1].entry.reading
  from = place_after(earlier)
  path_divides(typed, learned, earlier, from.at, before)
  spans.joins_up(
    typed,
    reading_of(before),
    earlier.sum(span => span.initials),
    from,
    end,
    reading,
    last.initials,
  )
}
