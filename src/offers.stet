// Decides which words to offer for some typed letters, and in what order.
import ./dictionary { Dictionary }
import ./divisions { Divisions, divides }
import ./letters { Letter, Tone }
import ./words { Entry, Lesson }

pub data Offer {
  entry: Entry,
  initials: Int,  // How many of its syllables were typed only by their initials.
}

// How the letters can be divided among the syllables down to a node, and the last one's tone.
type Progress { divisions: Divisions, tone: Tone? = none }

pub fn look_up(dictionary: Dictionary, typed: [Letter], lesson: Lesson) -> List<Offer> {
  claim if succeeds {
    every offer in result { offer.entry.lesson <= lesson }
  }

  claim if succeeds {
    every offer in result {
      divides(typed, typed.size, offer.entry.reading, offer.initials)
    }
  }

  claim if succeeds { is_ranked(result) }

  // The search only saves work, by leaving out the branches that the letters can't begin with.
  candidates = dictionary.search(Progress { divisions: divisions.start() }, (so_far, syllable) => {
    next = divisions.advance(typed, so_far.divisions, so_far.tone, syllable)
    if next.is_empty() { none } else { Progress { divisions: next, tone: syllable.tone } }
  })

  choose(candidates, typed, lesson)
}

fn choose(candidates: [Entry], typed: [Letter], lesson: Lesson) -> List<Offer> {
  claim every offer in result { offer.entry.lesson <= lesson and candidates.has(offer.entry) }
  claim every offer in result {
    divides(typed, typed.size, offer.entry.reading, offer.initials)
  }

  claim is_ranked(result)

  // No candidate that's learned and fits is left out, or ranked by less than its best division.
  claim every entry in candidates {
    every initials: Int {
      if entry.lesson <= lesson and divides(typed, typed.size, entry.reading, initials) {
        any offer in result { offer.entry == entry and offer.initials <= initials }
      }
    }
  }

  var offers = List<Offer>()
  for entry in candidates {
    if entry.lesson <= lesson
        and divisions.fewest_initials(typed, entry.reading) is some(initials) {
      offers.push(Offer { entry, initials })
    }
  }

  offers.sort_by(offer => (offer.initials, offer.entry.lesson, offer.entry.position))
  offers
}

// No offer comes before one with fewer initials, so the complete spellings are first.
spec fn is_ranked(offers: [Offer]) -> Bool {
  every later in 0..offers.size {
    every earlier in 0..later { offers[earlier].initials <= offers[later].initials }
  }
}
