// Decides whether a phrase's letters are spelled out, which rules out initials. They are if they
// can all be cut into Mandarin syllables that have a vowel, with none across a break. Each may end
// in the r of 儿. Tones don't matter, and nor do the words that are learned.
import ./letters { Letter }
import ./syllables { max_spelling_size, spellings, vowels }

// Says, for each number of letters from 0 to all, whether the rest after them is spelled out.
pub fn from_each_letter(typed: [Letter]) -> List<Bool> {
  claim result.size == typed.size + 1
  claim every start in 0..=typed.size { result[start] == is_spelled_out_from(typed, start) }

  var is_spelled_out = List.filled(typed.size + 1, false)
  is_spelled_out[typed.size] = true
  for start in reverse 0..typed.size {
    invariant every at in 0..=typed.size {
      is_spelled_out[at] == (at >= start and is_spelled_out_from(typed, at))
    }

    for end in start + 1..min(start + max_spelling_size + 1, typed.size) + 1 {
      invariant is_spelled_out[start] == any cut in start + 1..end {
        counts_as_piece(typed[start..cut]) and is_spelled_out_from(typed, cut)
      }

      if is_spelled_out[end] and is_syllable_with_optional_r(typed[start..end]) {
        is_spelled_out[start] = true
      }
    }
  }

  is_spelled_out
}

// One r of 儿 can end a syllable, but doesn't count alone. Nor do the interjections with no vowel.
fn is_syllable_with_optional_r(piece: [Letter]) -> Bool {
  require 1 <= piece.size <= max_spelling_size + 1
  claim result == counts_as_piece(piece)

  before_last = piece[..piece.size - 1]
  before_last.all(letter => not letter.ends_syllable)
    and (is_spelling_with_vowel(piece)
      or (piece[piece.size - 1].ascii == 'r' and is_spelling_with_vowel(before_last)))
}

fn is_spelling_with_vowel(piece: [Letter]) -> Bool {
  piece.size <= max_spelling_size
    and piece.any(letter => vowels.has(letter.ascii))
    and spellings.has(piece.map(letter => letter.ascii))
}

// What it is to be spelled out, for the claims.

pub spec fn is_spelled_out_from(typed: [Letter], start: Int) -> Bool {
  decreases typed.size - start

  start == typed.size or any end in start + 1..=typed.size {
    start >= 0 and counts_as_piece(typed[start..end]) and is_spelled_out_from(typed, end)
  }
}

// Whether these letters can be one of the pieces. One r of 儿 may follow, with no break before it.
spec fn counts_as_piece(piece: [Letter]) -> Bool {
  counts_without_r(piece)
    or (piece.size >= 2
      and piece[piece.size - 1].ascii == 'r'
      and not piece[piece.size - 2].ends_syllable
      and counts_without_r(piece[..piece.size - 1]))
}

spec fn counts_without_r(piece: [Letter]) -> Bool {
  piece.size <= max_spelling_size
    and spellings.has(piece.map(letter => letter.ascii))
    and (any letter in piece { vowels.has(letter.ascii) })
    and every at in 0..piece.size - 1 { not piece[at].ends_syllable }
}
