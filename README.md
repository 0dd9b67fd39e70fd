# pinyin
Builds a typing dictionary from a Mandarin class's word lists. A lookup takes run-together syllables
or initials, and offers only the words that the class has learned so far.

Build the program with `stet build`, which writes tmp/main. The examples call it `pinyin`.

    $ pinyin build sample/lessons.csv --out class.dict
    wrote 25 words in 1,296 bytes

    $ pinyin lookup class.dict xian --lesson 5
    1  西安  xī ān  lesson 3  complete
    2  先    xiān   lesson 5  complete

    $ pinyin lookup class.dict "xi'an" --lesson 5
    1  西安  xī ān  lesson 3  complete

    $ pinyin lookup class.dict e --lesson 6
    1  饿  è   lesson 6  complete
    2  二  èr  lesson 1  initials

    $ pinyin lookup class.dict nlb --lesson 3
    1  内罗毕  nèi luó bì  lesson 3  initials

    $ pinyin readings class.dict 好 --lesson 6
    hǎo  lesson 1  你好 好
    hào  lesson 6  爱好

It exits with 0 when it's done, 1 if no word fits, and 2 for a mistake or a file that it can't use.

## Word lists
Save a spreadsheet as UTF-8 CSV or TSV, with a first row that names the columns `word`, `pinyin` and
`lesson`. Other columns are ignored. `build` takes any number of lists. If a row is wrong, it names
each such row and writes nothing. [FORMAT.md](FORMAT.md) describes the file that it writes.

- A word is Chinese characters, with one syllable for each. The 儿 of `nǎr` is the syllable `r`.
- Write tones as marks or digits: `nǐhǎo`, `nǐ hǎo` or `ni3hao3`. A syllable with no tone is neutral.
- The r of 儿 is always neutral, and a digit from 1 to 4 after it is the tone of the syllable before.
  So `nǎr`, `nar3`, `nǎr3`, `na3r` and `na3 r5` are one reading. Two different tones (`nǎr4`) are a
  mistake, and so is such a digit when a break or a digit comes before the r (`na r3`, `na3r2`).
- Keep pinyin's apostrophe before a, e and o. `wǎn'ān` is wǎn ān, but `wǎnān` is wǎ nān.
- Give each reading of a word its own row. A repeated row counts from its earliest lesson.

## Typing
- Type each syllable in full or by its initial, which is its first letter, or zh, ch or sh. So
  `nihao`, `nih` and `nh` all find 你好. A word has to account for all the letters.
- An apostrophe, a space or a hyphen ends a syllable.
- A tone is optional. It's a mark, or a digit after the syllable or its initial: 1 to 4, and 5 or 0
  for the neutral tone.
- A digit from 1 to 4 after the r of 儿 is the tone of the syllable before, if no break or digit comes
  between them. So `nar3` and `nr3` find 哪儿, but `na'r3` doesn't. An r that's an initial keeps its
  own tone, so `nar4` finds both 那儿 and 纳入.
- Type ü as `v`, `ü` or `u:`.

Complete spellings come first, and then the words with the fewest initials. Ties go to the earlier
lesson, and then to the order of the lists.

## What's proved
- No word in a lookup's answer, or in a character's readings, is from a later lesson.
- Every word that's offered fits the letters, with a syllable ending at each break, and each tone
  that of its syllable, or on the r of 儿, that of the syllable before. A tone never applies to a
  syllable that an earlier break has ended. Turning the typed text into letters, breaks and tones is
  only tested.
- Words with fewer initials come first, and a word has none exactly when every letter was typed.
- Of the words that the search of the tree finds, each one that's learned and fits is offered, by its
  best division. That the search finds them all is only tested, against a model.
- Dividing a listed word's pinyin into syllables never leaves a tone from 1 to 4 on the r of 儿.
  Where that tone goes, and which rows are refused, is only tested.
- Merging repeated rows loses no reading, and doesn't move one to a later lesson. `readings` finds
  every reading of a character in the learned words that it's given.
- No dictionary file, however damaged, makes its reader panic.
- `build` saves only after the output has passed its check and the lists have been read.

## What's only tested
- Reading word lists, the order of ties, and what's printed.
- A listed word gets the same reading by marks as by digits, if it keeps pinyin's apostrophes.
- A dictionary gives back the words, readings and lessons that it was built from.
- A file that's cut short or has a changed bit is refused. Its checksum is checked on every run.
- `build` never replaces a word list. If it's killed or the power fails, the dictionary is the old
  one or the new one.
- A list of 160,000 words, and a word of 9,000 characters.
