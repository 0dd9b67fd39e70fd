// Decides which phrases to offer for a sentence, or where the student is stuck.
import ./ranking
import ./sentences { Sentence }
import ./spans { Place, Span }
import ./syllables { Syllable }
import ./words { Entry, Lesson }

// A word in a phrase, and how many of the sentence's letters are used once it has ended.
pub data Placed { entry: Entry, end: Size }

pub data Phrase {
  words: List<Placed>,
  initials: Int,  // How many of its syllables were typed only by their initials.
}

pub type Answer =
  | offered(phrases: List<Phrase>, has_more: Bool)
  | stuck(at: Size)  // Learned words spell this many of the first letters in full.

pub type Limit = Int where 1 <= it <= 1000

// Returns the words up to a lesson, in the order of their rank. The rest of this module sees no
// others, so no later word can change an answer.
pub fn learned_words(entries: [Entry], lesson: Lesson) -> List<Entry> {
  entries.filter(entry => entry.lesson <= lesson).sorted_by(entry => (entry.lesson, entry.position))
}

pub fn compose(learned: [Entry], sentence: Sentence, limit: Limit) -> Answer {
  reached = spans.fewest_initials(sentence, learned)
  is_spelled_out = syllables.spelled_out_from(sentence.letters)
  fewest = reached[Place { at: sentence.letters.size }.index()]
  if fewest is none or (fewest != 0 and is_spelled_out[0]) {
    return :stuck(stuck_at(reached, is_spelled_out))
  }

  // One more than the limit shows whether it cuts any off.
  var phrases =
    ranking.best(sentence, learned, reached, limit + 1).map(found => phrase_of(found, learned))
  if fewest == 0 { phrases.retain(phrase => phrase.initials == 0) }
  has_more = phrases.size > limit
  phrases.truncate(limit)
  :offered(phrases, has_more)
}

fn phrase_of(found: [Span], learned: [Entry]) -> Phrase {
  Phrase {
    words: found.map(span => Placed { entry: learned[span.word], end: span.to.at }),
    initials: found.sum(span => span.initials),
  }
}

// Returns the longest beginning that's spelled in full and whose rest is spelled out, or else
// simply the longest.
fn stuck_at(reached: [Size?], is_spelled_out: [Bool]) -> Size {
  var longest: Size? = none
  for index, initials in reverse reached {
    if initials != 0 { continue }
    at = Place.of_index(index).at
    if is_spelled_out[at] { return at }
    if longest is none { longest = at }
  }

  longest else panic("the start is always reached")
}

// The characters, with the sentence's punctuation among them.
pub fn Phrase.text(self, sentence: Sentence) -> Text {
  var text = ""
  for word in @words {
    text.add(word.entry.word())
    if sentence.punctuation[word.end - 1] is some(mark) { text.push_char(mark) }
  }

  text
}

pub fn Phrase.reading(self) -> List<Syllable> { @words.flat_map(word => word.entry.reading) }

pub fn Phrase.lesson(self) -> Lesson {
  @words.map(word => word.entry.lesson).max() else panic("a phrase has a word")
}
