// Divides typed letters among a reading's syllables. Each syllable takes either its complete
// spelling or just its initial, so "nihao", "nih" and "nh" can all be divided for nǐ hǎo.
import ./letters { Letter }
import ./syllables { Syllable }

// The ways to divide the first letters among the syllables so far. Each key is a number of letters
// used, and its value is the fewest syllables that have to go by their initials to use that many.
// Keeping only the fewest stops the number of ways from doubling with each syllable.
pub type Divisions = Map<Int, Int>

pub fn start() -> Divisions { Map.of_pairs([(0, 0)]) }

// Gives the next letters to one more syllable, in every way that fits.
pub fn advance(typed: [Letter], divisions: Divisions, syllable: Syllable) -> Divisions {
  var next = Map<Int, Int>()
  for used, initials in divisions {
    for end in used + 1..min(used + syllable.spelling.size, typed.size) + 1 {
      if not fits(typed[used..end], syllable) { continue }
      total = if end - used == syllable.spelling.size { initials } else { initials + 1 }
      if next.get(end) is some(fewest) and fewest <= total { continue }
      next[end] = total
    }
  }

  next
}

// Returns how many syllables go by their initials in the best division of all the letters, or none
// if there's no division.
pub fn fewest_initials(typed: [Letter], reading: [Syllable]) -> Int? {
  var divisions = start()
  for syllable in reading { divisions = advance(typed, divisions, syllable) }
  divisions.get(typed.size)
}

// Whether these letters can stand for the syllable. An initial is a first letter, or zh, ch or sh.
fn fits(piece: [Letter], syllable: Syllable) -> Bool {
  require 1 <= piece.size <= syllable.spelling.size

  for at, letter in piece {
    if letter.ascii != syllable.spelling[at] { return false }
    if letter.tone is some(tone) and tone != syllable.tone { return false }
    if letter.ends_syllable and at < piece.size - 1 { return false }
  }

  piece.size == syllable.spelling.size
    or piece.size == 1
    or (piece.size == 2 and piece[1].ascii == 'h')
}
