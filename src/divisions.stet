// Divides typed letters among a reading's syllables. Each syllable takes either its complete
// spelling or just its initial, so "nihao", "nih" and "nh" can all be divided for nǐ hǎo.
import ./letters { Letter, Tone }
import ./syllables { Syllable }

// The ways to divide the first letters among the syllables so far. Each key is a number of letters
// used, and its value is the fewest syllables that have to go by their initials to use that many.
// Keeping only the fewest stops the number of ways from doubling with each syllable.
pub type Divisions = Map<Size, Size> where every used, initials in it { initials <= used }

pub fn start() -> Divisions {
  claim result.get(0) == 0
  claim every used, _ in result { used == 0 }

  Map.of_pairs([(0, 0)])
}

// Gives the next letters to one more syllable, in every way that fits. `previous` is the tone of
// the syllable before it, if there is one.
pub fn advance(
  typed: [Letter],
  divisions: Divisions,
  previous: Tone?,
  syllable: Syllable,
) -> Divisions {
  claim every end, total in result {
    any used, initials in divisions {
      can_take(typed, used, end, previous, syllable)
        and total == initials + cost(end - used, syllable)
    }
  }

  claim extends_all(typed, divisions, previous, syllable, result)

  var next = Map<Size, Size>()
  for used, initials in divisions {
    carried = carried_tone(typed, used, previous, syllable)
    for end in used + 1..min(used + syllable.spelling.size, typed.size) + 1 {
      if not fits(typed[used..end], syllable, carried) { continue }
      total = if end - used == syllable.spelling.size { initials } else { initials + 1 }
      if next.get(end) is some(fewest) and fewest <= total { continue }
      next[end] = total
    }
  }

  next
}

// Returns how many syllables go by their initials in the best division of all the letters, or none
// if there's no division.
pub fn fewest_initials(typed: [Letter], reading: [Syllable]) -> Int? {
  claim if result is some(fewest) { divides(typed, typed.size, reading, fewest) }
  claim every initials: Int {
    if divides(typed, typed.size, reading, initials) {
      result is some(fewest) and fewest <= initials
    }
  }

  var divisions = start()
  for at, syllable in reading {
    invariant every used, initials in divisions { divides(typed, used, reading[..at], initials) }
    invariant has_best(divisions, typed, reading[..at])

    divisions = advance(typed, divisions, reading[..at].last()?.tone, syllable)
  }

  divisions.get(typed.size)
}

// The r of 儿 can carry the tone of the syllable that runs into it, as in nar3. Returns that tone,
// for a syllable whose letters begin at `at`.
pub fn carried_tone(typed: [Letter], at: Size, previous: Tone?, syllable: Syllable) -> Tone? {
  is_joined = syllable.is_suffix() and typed.get(at - 1) is some(last) and not last.ends_syllable
  if is_joined { previous } else { none }
}

// Whether these letters can stand for the syllable. An initial is a first letter, or zh, ch or sh.
// A tone on them has to be the syllable's own, or else `carried`.
pub fn fits(piece: [Letter], syllable: Syllable, carried: Tone?) -> Bool {
  require 1 <= piece.size <= syllable.spelling.size
  claim result == stands_for(piece, syllable, carried)

  for at, letter in piece {
    if letter.ascii != syllable.spelling[at] { return false }
    if letter.tone is some(tone) and tone != syllable.tone and carried != tone { return false }
    if letter.ends_syllable and at < piece.size - 1 { return false }
  }

  if piece.size == 1 { return true }

  // Each mark is the tone of a syllable of its own, so xīān isn't xiān.
  (piece.size == syllable.spelling.size or (piece.size == 2 and piece[1].ascii == 'h'))
    and piece.count(letter => letter.has_mark) <= 1
}

// What a division is, for the claims.

// Whether the first `end` letters can be cut into one piece for each syllable, with this many of
// the pieces being initials.
pub spec fn divides(typed: [Letter], end: Int, reading: [Syllable], initials: Int) -> Bool {
  claim if result { 0 <= initials <= end }

  last = reading.last() else return end == 0 and initials == 0
  any cut in 0..end {
    can_take(typed, cut, end, tone_before_last(reading), last)
      and divides(typed, cut, reading[..reading.size - 1], initials - cost(end - cut, last))
  }
}

spec fn tone_before_last(reading: [Syllable]) -> Tone? {
  if reading.size < 2 { none } else { reading[reading.size - 2].tone }
}

pub spec fn can_take(
  typed: [Letter],
  from: Int,
  end: Int,
  previous: Tone?,
  syllable: Syllable,
) -> Bool {
  0 <= from < end <= typed.size
    and stands_for(
      typed[from..end],
      syllable,
      if is_joined_r(typed, from, syllable) { previous } else { none },
    )
}

// Whether the syllable is the r of 儿, and is typed at `at` with no break before it.
spec fn is_joined_r(typed: [Letter], at: Int, syllable: Syllable) -> Bool {
  syllable.spelling == "r".bytes
    and syllable.tone == :neutral
    and 0 < at <= typed.size
    and not typed[at - 1].ends_syllable
}

pub spec fn cost(size: Int, syllable: Syllable) -> Int {
  if size == syllable.spelling.size { 0 } else { 1 }
}

spec fn stands_for(piece: [Letter], syllable: Syllable, carried: Tone?) -> Bool {
  spelling = syllable.spelling
  1 <= piece.size <= spelling.size
    and (piece.size == spelling.size or piece.size == 1 or (piece.size == 2 and spelling[1] == 'h'))
    and piece.count(letter => letter.has_mark) <= 1
    and every at in 0..piece.size {
      piece[at].ascii == spelling[at]
        and (piece[at].tone is none or piece[at].tone == syllable.tone or piece[at].tone == carried)
        and (not piece[at].ends_syllable or at == piece.size - 1)
    }
}

// Where the last syllable's letters begin, in one of the divisions.
spec fn last_cut(typed: [Letter], end: Int, reading: [Syllable], initials: Int) -> Int {
  require reading.size > 0, divides(typed, end, reading, initials)
  claim can_take(typed, result, end, tone_before_last(reading), reading[reading.size - 1])
  claim divides(
    typed,
    result,
    reading[..reading.size - 1],
    initials - cost(end - result, reading[reading.size - 1]),
  )

  last = reading[reading.size - 1]
  range_list(0, end).first_where(cut => {
    can_take(typed, cut, end, tone_before_last(reading), last)
      and divides(typed, cut, reading[..reading.size - 1], initials - cost(end - cut, last))
  }) else never
}

// Letters with n breaks inside them never give a word of n syllables or fewer.
pub proof fn breaks_are_kept(typed: [Letter], end: Int, reading: [Syllable], initials: Int) {
  require divides(typed, end, reading, initials), 0 < end <= typed.size
  claim typed[..end - 1].count(letter => letter.ends_syllable) < reading.size

  last = reading.last() else return
  cut = last_cut(typed, end, reading, initials)
  if cut > 0 {
    breaks_are_kept(typed, cut, reading[..reading.size - 1], initials - cost(end - cut, last))
  }
}

// Letters with n tone marks never give a word of fewer than n syllables.
pub proof fn marks_are_kept(typed: [Letter], end: Int, reading: [Syllable], initials: Int) {
  require divides(typed, end, reading, initials), end <= typed.size
  claim typed[..end].count(letter => letter.has_mark) <= reading.size

  last = reading.last() else return
  cut = last_cut(typed, end, reading, initials)
  marks_are_kept(typed, cut, reading[..reading.size - 1], initials - cost(end - cut, last))
}

// A word that lacks a typed tone is never a match.
pub proof fn tones_are_kept(typed: [Letter], end: Int, reading: [Syllable], initials: Int) {
  require divides(typed, end, reading, initials), end <= typed.size
  claim every at in 0..end {
    if typed[at].tone is some(tone) {
      any syllable in reading { syllable.tone == tone }
    }
  }

  last = reading.last() else return
  cut = last_cut(typed, end, reading, initials)
  tones_are_kept(typed, cut, reading[..reading.size - 1], initials - cost(end - cut, last))
}

// A tone never reaches back across a break: after n breaks, it's the tone of a syllable that comes
// after the first n.
pub proof fn tones_stay_after_breaks(
  typed: [Letter],
  end: Int,
  reading: [Syllable],
  initials: Int,
  at: Int,
) {
  require divides(typed, end, reading, initials), 0 <= at < end <= typed.size
  claim if typed[at].tone is some(tone) {
    any index in typed[..at].count(letter => letter.ends_syllable)..reading.size {
      reading[index].tone == tone
    }
  }

  last = reading.last() else return
  cut = last_cut(typed, end, reading, initials)
  earlier = reading[..reading.size - 1]
  if at < cut {
    tones_stay_after_breaks(typed, cut, earlier, initials - cost(end - cut, last), at)
  } else if cut > 0 {
    breaks_are_kept(typed, cut, earlier, initials - cost(end - cut, last))
  }
}

// A match counts as complete exactly when no letter of the word was left out.
pub proof fn complete_means_every_letter(
  typed: [Letter],
  end: Int,
  reading: [Syllable],
  initials: Int,
) {
  require divides(typed, end, reading, initials)
  claim end <= reading.sum(syllable => syllable.spelling.size)
  claim (initials == 0) == (end == reading.sum(syllable => syllable.spelling.size))

  last = reading.last() else return
  cut = last_cut(typed, end, reading, initials)
  complete_means_every_letter(
    typed,
    cut,
    reading[..reading.size - 1],
    initials - cost(end - cut, last),
  )
}

// If the letters can be divided for a reading, some first letters can be for its first syllables.
pub proof fn start_divides(
  typed: [Letter],
  end: Int,
  reading: [Syllable],
  initials: Int,
  depth: Int,
) {
  require divides(typed, end, reading, initials), 0 <= depth <= reading.size, end <= typed.size
  claim any used in 0..=end {
    any fewer in 0..=used { divides(typed, used, reading[..depth], fewer) }
  }

  if depth == reading.size { return }
  last = reading[reading.size - 1]
  cut = last_cut(typed, end, reading, initials)
  start_divides(typed, cut, reading[..reading.size - 1], initials - cost(end - cut, last), depth)
}

// Whether a division of `used` letters is kept, with no more than this many initials.
spec fn has_as_good(divisions: Divisions, used: Int, initials: Int) -> Bool {
  Size.of(used) is some(key) and divisions.get(key) is some(fewest) and fewest <= initials
}

spec fn extends_all(
  typed: [Letter],
  before: Divisions,
  previous: Tone?,
  syllable: Syllable,
  after: Divisions,
) -> Bool {
  every used, initials in before {
    every end in 0..=typed.size {
      if can_take(typed, used, end, previous, syllable) {
        has_as_good(after, end, initials + cost(end - used, syllable))
      }
    }
  }
}

// No way to divide some first letters among the syllables is missing, or better than what's kept.
pub spec fn has_best(divisions: Divisions, typed: [Letter], reading: [Syllable]) -> Bool {
  every used: Int, initials: Int {
    if divides(typed, used, reading, initials) { has_as_good(divisions, used, initials) }
  }
}
