// Leaves out the words that can't be in the best few phrases, which saves trying each at every
// letter. Thousands of words can look alike to a sentence of initials, and only the best few of
// those matter: a phrase with any other ranks below the same phrase with each of them in its place.
import ./letters { Letter, Tone }
import ./syllables { Syllable, max_spelling_size }
import ./words { Entry }

// All that the typed letters can tell about a syllable. Two with the same outline fit in the same
// places, with the same number of initials.
data Outline {
  start: List<u8>,  // The longest start of its spelling that's typed anywhere.
  is_whole: Bool,
  is_suffix: Bool,
  tone: Tone?,  // This is none if its tone is never typed.
}

// Keeps the first `count` of the words that look alike, in the order that they're given.
pub fn of(learned: [Entry], typed: [Letter], count: Size) -> List<Entry> {
  claim every entry in result { learned.has(entry) }

  tones = Set.of(typed.filter_map(letter => letter.tone))
  var pieces = Set<List<u8>>()
  for start in 0..typed.size {
    for size in 1..=max_spelling_size {
      pieces.add(typed[start..].first_items(size).map(letter => letter.ascii))
    }
  }

  var seen = Map<List<Outline>, Int>(), kept = List<Entry>()
  for entry in learned {
    edit alike = seen.get_or_insert(entry.reading.map(each => outline_of(each, pieces, tones)), 0)
    alike += 1
    if alike <= count { kept.push(entry) }
  }

  kept
}

fn outline_of(syllable: Syllable, pieces: Set<List<u8>>, tones: Set<Tone>) -> Outline {
  spelling = syllable.spelling
  var size = 0
  while size < spelling.size and pieces.has(spelling[..size + 1]) { size += 1 }
  Outline {
    start: copy spelling[..size],
    is_whole: size == spelling.size,
    is_suffix: syllable.is_suffix(),
    tone: if tones.has(syllable.tone) { syllable.tone } else { none },
  }
}
