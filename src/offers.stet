// Decides which words to offer for some typed letters, and in what order.
import ./dictionary { Dictionary }
import ./divisions
import ./letters { Letter }
import ./words { Entry, Lesson }

pub data Offer {
  entry: Entry,
  initials: Int,  // How many of its syllables were typed only by their initials.
}

pub fn look_up(dictionary: Dictionary, typed: [Letter], lesson: Lesson) -> List<Offer> {
  // The search only saves work, by leaving out the branches that the letters can't begin with.
  candidates = dictionary.search(divisions.start(), (so_far, syllable) => {
    next = divisions.advance(typed, so_far, syllable)
    if next.is_empty() { none } else { next }
  })

  choose(candidates, typed, lesson)
}

fn choose(candidates: [Entry], typed: [Letter], lesson: Lesson) -> List<Offer> {
  var offers = List<Offer>()
  for entry in candidates {
    if entry.lesson <= lesson
        and divisions.fewest_initials(typed, entry.reading) is some(initials) {
      offers.push(Offer { entry, initials })
    }
  }

  offers.sort_by(offer => (offer.initials, offer.entry.lesson, offer.entry.position))
  offers
}
