// Reads the pinyin of a word in a teacher's list, and divides it into syllables with their tones.
import ./divisions { divides }
import ./letters { Letter, NotPinyin, Tone }
import ./syllables {
  Spelling, Syllable, is_mandarin, is_suffix_spelling, max_spelling_size, spellings, vowels,
}

pub table BadReading | message: Str {
  not_syllables      | "can't be divided into Mandarin syllables"
  no_tones           | "has no tones: if they're all neutral, write 5 after each syllable"
  toned_r            | "gives a tone to the r of 儿, which is always neutral"
}

// Divides a word's pinyin as a textbook's reader would. A syllable with no tone is neutral.
pub fn parse_reading(text: Str) -> List<Syllable> {
  // The r of 儿 is always neutral.
  claim if succeeds {
    every syllable in result {
      if syllable.spelling == "r".bytes { syllable.tone == :neutral }
    }
  }

  // No letter, break or tone is lost, moved or made up.
  claim if succeeds {
    letters.parse(text) returns written and is_written_as(result, written, written.size, :neutral)
  }

  // Typing a word just as it was listed spells it completely.
  claim if succeeds {
    letters.parse(text) returns written and divides(written, written.size, result, 0)
  }

  written = letters.parse(text)
  var reading = List<Syllable>(), rest = written[..]
  while not rest.is_empty() {
    invariant rest.size <= written.size and rest == written[written.size - rest.size..]
    invariant is_written_as(reading, written, written.size - rest.size, :neutral)

    spelling = first_spelling(rest) else fail BadReading.not_syllables
    var tone = tone_of(rest[..spelling.size])
    if is_suffix_spelling(spelling) and tone != :neutral {
      pass_tone_back(edit reading, written[..written.size - rest.size], tone)
      tone = :neutral
    }

    reading.push(Syllable(spelling, tone))
    rest = rest[spelling.size..]
  }

  // "ma" is how 吗 is written, but "ni hao" has lost its tones.
  if reading.size > 1 and written.all(letter => letter.tone is none) { fail BadReading.no_tones }

  proof written_reading_divides(reading, written, written.size, :neutral)
  reading
}

// A tone digit goes at the end of what's spoken, so nǎr is written nar3. Gives such a tone to the
// syllable before the r. `reading` and `before` are the syllables and the letters up to the r.
fn pass_tone_back(edit reading: List<Syllable>, before: [Letter], tone: Tone) {
  edit previous = reading.last() else fail BadReading.toned_r
  is_joined = before.last() is some(last) and not last.ends_syllable
  if not is_joined or previous.is_suffix() { fail BadReading.toned_r }

  // A 5 would have ended the syllable, so here neutral means that it has no mark.
  if previous.tone != :neutral and previous.tone != tone { fail NotPinyin.two_tones }
  previous.set_tone(tone)
}

// Returns the longest syllable that the letters begin with. Pinyin puts an apostrophe before a
// syllable that begins with a vowel, so fāngàn is fān gàn, and a cut before a vowel is a last
// resort.
fn first_spelling(written: [Letter]) -> Spelling? {
  claim if result is some(spelling) { begins_with(written, spelling) }
  claim if result is some(spelling) and every letter in written { letter.ascii != 0 } {
    is_mandarin(spelling)
  }

  var last_resort: Spelling? = none
  for size in reverse 1..min(written.size, max_spelling_size) + 1 {
    piece = written[..size]
    spelling = piece.map(letter => letter.ascii)
    if not spellings.has(spelling) or not is_undivided(piece) { continue }
    if size == written.size or piece[size - 1].ends_syllable { return spelling }

    // Otherwise a dropped vowel, as in nhǎo, would pass for an interjection.
    if spelling.find_in(vowels) is none and not is_suffix_spelling(spelling) { continue }

    if not vowels.has(written[size].ascii) { return spelling }
    if last_resort is none { last_resort = spelling }
  }

  last_resort
}

// Whether nothing divides these letters: no break before the last, and no second tone mark. A tone
// digit is a break, but isn't counted as a mark, so hǎo3 is one syllable. If the mark and the digit
// differ, `tone_of` refuses them.
fn is_undivided(piece: [Letter]) -> Bool {
  require not piece.is_empty()

  piece[..piece.size - 1].all(letter => not letter.ends_syllable)
    and piece.count(letter => letter.has_mark) <= 1
}

// Fails if the syllable's mark and its digit differ.
fn tone_of(piece: [Letter]) -> Tone {
  claim if succeeds {
    result == :neutral or any letter in piece { letter.tone == result }
  }

  claim if succeeds {
    every letter in piece { letter.tone is none or letter.tone == result }
  }

  tone = piece.filter_map(letter => letter.tone).first() else :neutral
  if piece.any(letter => letter.tone is some(other) and other != tone) { fail NotPinyin.two_tones }
  tone
}

// How a reading is written, for the claims.

// Whether the first `end` letters are the reading's spellings, one after another. Every break is at
// the end of a syllable, and every tone is that of the syllable that it's written in, or on the r
// of 儿, of the syllable before. A syllable has no other tone, unless it's neutral.
//
// `passed` is the tone that's written on an r of 儿 after these letters, or else neutral.
spec fn is_written_as(reading: [Syllable], written: [Letter], end: Int, passed: Tone) -> Bool {
  last = reading.last() else return end == 0 and passed == :neutral
  earlier = reading[..reading.size - 1]
  from = end - last.spelling.size
  if from < 0 or end > written.size or not matches_spelling(written[from..end], last.spelling) {
    return false
  }

  piece = written[from..end]
  if passed != :neutral and (last.tone != passed or written[end - 1].ends_syllable) { return false }
  if last.spelling == "r".bytes {
    return last.tone == :neutral
      and is_written_as(earlier, written, from, written[from].tone else :neutral)
  }

  (every letter in piece { letter.tone is none or letter.tone == last.tone })
    and (last.tone == passed or any letter in piece { letter.tone == last.tone })
    and is_written_as(earlier, written, from, :neutral)
}

spec fn matches_spelling(piece: [Letter], spelling: [u8]) -> Bool {
  piece.size == spelling.size
    and piece.count(letter => letter.has_mark) <= 1
    and every at, letter in piece {
      letter.ascii == spelling[at] and (not letter.ends_syllable or at == piece.size - 1)
    }
}

spec fn begins_with(written: [Letter], spelling: [u8]) -> Bool {
  spelling.size <= written.size and matches_spelling(written[..spelling.size], spelling)
}

proof fn written_reading_divides(reading: [Syllable], written: [Letter], end: Int, passed: Tone) {
  require is_written_as(reading, written, end, passed)
  claim divides(written, end, reading, 0)

  last = reading.last() else return
  earlier = reading[..reading.size - 1]
  from = end - last.spelling.size
  written_reading_divides(
    earlier,
    written,
    from,
    if last.spelling == "r".bytes { written[from].tone else :neutral } else { :neutral },
  )
}
