// Decides which words to offer for some typed letters, and in what order.
import ./dictionary { Dictionary, Guide, is_followed }
import ./divisions { Divisions, divides, has_best }
import ./letters { Letter, Tone }
import ./syllables { Syllable }
import ./words { Entry, Lesson }

pub data Offer {
  entry: Entry,
  initials: Int,  // How many of its syllables were typed only by their initials.
}

// How the letters can be divided among the syllables down to a node, and the last one's tone.
type Progress { divisions: Divisions, tone: Tone? = none }

// The search only saves work, by leaving out the branches that the letters can't begin with.
type ByLetters { typed: [Letter] }

ByLetters is Guide {
  fn step(self, so_far: Progress, syllable: Syllable) -> Progress? {
    next = divisions.advance(@typed, so_far.divisions, so_far.tone, syllable)
    if next.is_empty() { none } else { Progress { divisions: next, tone: syllable.tone } }
  }
}

pub fn look_up(
  dictionary: Dictionary,
  typed: [Letter],
  lesson: Lesson,
  focus: Lesson?,
) -> List<Offer> {
  claim if dictionary.is_sound() { succeeds }
  claim if succeeds {
    every offer in result {
      offer.entry.lesson <= lesson and dictionary.holds(offer.entry)
    }
  }

  claim if succeeds {
    every offer in result {
      divides(typed, typed.size, offer.entry.reading, offer.initials)
    }
  }

  claim if succeeds {
    every offer in result { is_by_best_division(typed, offer) }
  }

  claim if succeeds { is_ranked(result, focus) }

  // A word whose letters were all typed never comes after one that had some left out.
  claim if succeeds {
    every later in 0..result.size {
      every earlier in 0..later {
        if is_in_full(typed, result[later]) { is_in_full(typed, result[earlier]) }
      }
    }
  }

  claim if succeeds {
    every offer in result { (offer.initials == 0) == is_in_full(typed, offer) }
  }

  // Every word in the dictionary that's learned and fits is offered, by its best division.
  claim if succeeds {
    every entry: Entry, initials: Int {
      if dictionary.holds(entry)
          and entry.lesson <= lesson
          and divides(typed, typed.size, entry.reading, initials) {
        any offer in result { offer.entry == entry and offer.initials <= initials }
      }
    }
  }

  start = Progress { divisions: divisions.start() }
  guide = ByLetters { typed }
  prove every entry: Entry, initials: Int {
    if divides(typed, typed.size, entry.reading, initials) {
      is_followed(entry.reading, 0, start, guide)
    }
  } by {
    fit_is_followed(entry.reading, initials, 0, start, guide)
  }

  ranked = choose(dictionary.search(start, guide), typed, lesson, focus)
  prove every offer in ranked {
    offer.initials >= 0 and (offer.initials == 0) == is_in_full(typed, offer)
  } by {
    divisions.complete_means_every_letter(typed, typed.size, offer.entry.reading, offer.initials)
  }

  ranked
}

// A focus only changes the order. No offer is gained, lost or labeled differently.
pub proof fn focus_keeps_offers(
  dictionary: Dictionary,
  typed: [Letter],
  lesson: Lesson,
  focus: Lesson,
) {
  claim if look_up(dictionary, typed, lesson, none) returns plain
      and look_up(dictionary, typed, lesson, focus) returns focused {
    every offer: Offer { focused.has(offer) == plain.has(offer) }
  }
}

fn choose(candidates: [Entry], typed: [Letter], lesson: Lesson, focus: Lesson?) -> List<Offer> {
  claim every offer in result { offer.entry.lesson <= lesson and candidates.has(offer.entry) }
  claim every offer in result {
    divides(typed, typed.size, offer.entry.reading, offer.initials)
  }

  claim every offer in result { is_by_best_division(typed, offer) }
  claim is_ranked(result, focus)

  // No candidate that's learned and fits is left out, or ranked by less than its best division.
  claim every entry in candidates {
    every initials: Int {
      if entry.lesson <= lesson and divides(typed, typed.size, entry.reading, initials) {
        any offer in result { offer.entry == entry and offer.initials <= initials }
      }
    }
  }

  var offers = List<Offer>()
  for entry in candidates {
    if entry.lesson <= lesson
        and divisions.fewest_initials(typed, entry.reading) is some(initials) {
      offers.push(Offer { entry, initials })
    }
  }

  offers.sort_by(
    offer => (
      offer.initials != 0,
      offer.entry.lesson != focus,
      offer.initials,
      offer.entry.lesson,
      offer.entry.position,
    )
  )
  offers
}

spec fn is_by_best_division(typed: [Letter], offer: Offer) -> Bool {
  every initials: Int {
    if divides(typed, typed.size, offer.entry.reading, initials) { offer.initials <= initials }
  }
}

spec fn is_in_full(typed: [Letter], offer: Offer) -> Bool {
  typed.size == offer.entry.reading.sum(syllable => syllable.spelling.size)
}

// The complete spellings are first. Among those, and among the rest, the lesson in focus leads.
// Then no offer comes before one with fewer initials, and ties go to the earlier lesson, and then
// to the order of the lists.
spec fn is_ranked(offers: [Offer], focus: Lesson?) -> Bool {
  every later in 0..offers.size {
    every earlier in 0..later { can_precede(offers[earlier], offers[later], focus) }
  }
}

spec fn can_precede(first: Offer, second: Offer, focus: Lesson?) -> Bool {
  if focus is some(practised) {
    if (first.initials == 0) != (second.initials == 0) { return first.initials == 0 }
    if (first.entry.lesson == practised) != (second.entry.lesson == practised) {
      return first.entry.lesson == practised
    }
  }

  if first.initials != second.initials { return first.initials < second.initials }
  if first.entry.lesson != second.entry.lesson { return first.entry.lesson < second.entry.lesson }
  first.entry.position <= second.entry.position
}

// The search never passes by a branch that leads to a reading which fits.
proof fn fit_is_followed(
  reading: [Syllable],
  initials: Int,
  depth: Int,
  so_far: Progress,
  guide: ByLetters,
) {
  require divides(guide.typed, guide.typed.size, reading, initials), 0 <= depth <= reading.size
  require has_best(so_far.divisions, guide.typed, reading[..depth])
  require so_far.tone == reading[..depth].last()?.tone
  decreases reading.size - depth
  claim is_followed(reading, depth, so_far, guide)

  typed = guide.typed
  syllable = reading.get(depth) else return
  if guide.step(so_far, syllable) returns answer {
    divisions.start_divides(typed, typed.size, reading, initials, depth + 1)
    prove answer is some(next) and has_best(next.divisions, typed, reading[..depth + 1])
    if answer is some(next) { fit_is_followed(reading, initials, depth + 1, next, guide) }
  }
}
