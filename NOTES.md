# Notes

## Open questions
- **Should a lookup put words together into a sentence?** SPEC.md speaks of offering words, so for
  now an offer is one listed word that accounts for every typed letter. `woshi` finds nothing unless
  我是 is in a list, and `ni` doesn't offer 你好.
- **Which comes first among equally good matches?** SPEC.md doesn't say. For now it's the earlier
  lesson, so that a new lesson never reorders the words that a pupil already knows.
- **Should a tone that changes in speech match?** For now only the listed tone does. A teacher who
  wants both `bu4shi4` and `bu2shi4` lists 不是 twice.

## Rules that must always hold
1. My apostrophe always ends a syllable: `xi'an` never gives me 先.
2. A tone that I type is always respected: `ma3` never gives me 妈.
3. Words that I spelled in full come before words that only match by initials.
4. I'm never offered a word from a lesson after mine.
5. I'm offered every word that I've learned and that fits, however my letters have to be divided.
6. A character keeps every reading that the teacher supplied.
7. A build that fails leaves my files as they were, and a damaged dictionary is refused.
