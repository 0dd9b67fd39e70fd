# pinyin
This program is for a teacher whose beginners type Mandarin in pinyin, and get swamped by characters
that they haven't met. It builds a typing dictionary from the class's word lists. A student types
run-together syllables or initials, and is offered only the words that the class has learned so far.

## Getting started
A word list is a spreadsheet with a row for each word. These are the first rows of
[sample/lessons.csv](sample/lessons.csv):

    word,pinyin,lesson,meaning
    你好,nǐ hǎo,1,hello
    好,hǎo,1,good
    谢谢,xièxie,1,thank you

From the project's root, run `stet build`, which makes the program, tmp/main. Then build a dictionary
from the list, and look up some pinyin in it:

    $ tmp/main build sample/lessons.csv --out tmp/class.dict
    wrote 25 words in 1,296 bytes

    $ tmp/main lookup tmp/class.dict xian --lesson 5
    1  西安  xī ān  lesson 3  complete
    2  先    xiān   lesson 5  complete

    $ tmp/main lookup tmp/class.dict nlb --lesson 3
    1  内罗毕  nèi luó bì  lesson 3  initials

Each row gives a word, its reading and its lesson, and says whether it was typed in full or with
initials. `--lesson` is the lesson that the class has reached, and its words are included. It's
required, so that forgetting it can't show later words.

`phrase` puts learned words together into sentences, and `readings` lists the ways that a character
is read:

    $ tmp/main phrase tmp/class.dict "nihao, laoshi! ta mang ma?" --lesson 2
    1  你好，老师！他忙吗？  nǐ hǎo lǎo shī tā máng ma  lesson 2  complete
    2  你好，老师！她忙吗？  nǐ hǎo lǎo shī tā máng ma  lesson 2  complete

    $ tmp/main readings tmp/class.dict 好 --lesson 6
    hǎo  lesson 1  你好 好
    hào  lesson 6  爱好

Every command exits with 0 when it's done, 1 if nothing fits, and 2 for a mistake or a file that it
can't use.

## Writing a word list
Save the spreadsheet as UTF-8 CSV or TSV, with a first row that names the columns `word`, `pinyin` and
`lesson`. Other columns are ignored, and so are blank rows.

- A word is Chinese characters, with one syllable for each. The 儿 of `nǎr` is the syllable `r`.
- Write tones as marks or digits: `nǐhǎo`, `nǐ hǎo` or `ni3hao3`. A syllable with no tone is neutral.
- Keep pinyin's apostrophe before a, e and o. `wǎn'ān` is wǎn ān, but `wǎnān` is wǎ nān.
- Give each reading of a word its own row. A repeated row counts from its earliest lesson.
- Give each row as many cells as the header. In a comma or semicolon list, put quotes around a cell
  that has the list's separator, such as `"1,000"`, or a line break.

`build` takes any number of lists. If any rows are wrong, it names each of them and writes nothing.
Nor does it write if the lists have no words between them.

## Looking up a word
- Type each syllable in full or by its initial, which is its first letter, or zh, ch or sh. So
  `nihao`, `nih` and `nh` all find 你好. A word has to account for all the letters.
- An apostrophe, a space or a hyphen is a *break*, which ends a syllable. So `xi'an` finds 西安, but
  not 先.
- A tone is optional. It's a mark, or a digit after the syllable or its initial: 1 to 4, and 5 or 0
  for the neutral tone.
- Type ü as `v`, `ü` or `u:`.

Complete spellings come first, and then the words with the fewest initials. Ties go to the earlier
lesson, and then to the order of the lists.

    $ tmp/main lookup tmp/class.dict e --lesson 6
    1  饿  è   lesson 6  complete
    2  二  èr  lesson 1  initials

## Making a phrase
`lookup` offers single words. `phrase` offers one or more learned words in a row, which fit just as
one word with all their syllables would. So a break ends a syllable, but needn't end a word.

- Each of `,.?!` and `，。？！` is a break that also ends a word. It's printed among the characters, in
  its Chinese form. It needs a letter since the start, and since the last punctuation.
- Letters are *spelled out* if they can all be cut into Mandarin syllables, learned or not, with none
  across a break. Tones don't matter for this.
- If the whole text is spelled out, only complete phrases are offered. Otherwise initials can stand
  anywhere, even if a complete phrase fits. So `wan` can't mean 我爱你, but `w'a'n` can.
- The fewest initials come first, and then the fewest words. Then the first word that differs decides,
  by its lesson and then by the order of the lists.
- The same characters with the same reading are offered once, by the words that rank best. A phrase's
  lesson is the latest among those words.
- It shows the best 10, or the best N for `--limit N`, from 1 to 1000. If that cuts any off, it says
  "more phrases fit" on standard error, and still exits with 0.

With nothing to offer, it says `stuck at` and the letters after a beginning that learned words spell in
full. That's the longest beginning whose rest is spelled out, or else simply the longest.

    $ tmp/main phrase tmp/class.dict tahenmang --lesson 2
    pinyin: no phrase up to lesson 2 fits: stuck at "henmang"

## Practising a lesson
`lookup` and `phrase` take `--focus N`, which puts the words of lesson N first.

    $ tmp/main lookup tmp/class.dict xian --lesson 5 --focus 5
    1  先    xiān   lesson 5  complete
    2  西安  xī ān  lesson 3  complete

N is written as it is for `--lesson`, which is still required. A word's lesson is the one that `lookup`
shows, so a repeated row counts from its earliest. If no word of lesson N fits, nothing changes, and
there's no warning.

- `lookup` offers the same words as without it. Complete spellings still come before matches by
  initials. In each of those two parts, the words of lesson N go to the top and the others follow,
  both in their usual order.
- In `phrase`, the fewest initials and then the fewest words still come first. But at the first word
  that differs, a word of lesson N beats a word of any other. `--limit` takes the best by this order.

## Rare cases
[NOTES.md](NOTES.md) has the finer rules that aren't here.

### Marks and digits
- In a list, marks and digits give the same reading, with one exception: a few words with marks, such
  as `ǹghēng`, `m̄mā` and 蛾儿 as `ér`, are refused unless a space divides them, as in `ǹg hēng`, `m̄ mā`
  and `é r`.
- A listed digit is the tone of the syllable that it ends, and divides the letters as an apostrophe
  would. If that syllable has a mark too, they have to agree: `hǎo3` is hǎo, and `hǎo4` is a mistake.
  `xīan1` is one syllable, but `xī'an1` and `xīān1` are two.
- Two typed letters with tone marks never fit the same syllable. So `xīān` finds 西安 but not 先, while
  `xiān` and `xīan` find both. `hǎǒ` doesn't find 好, though it isn't a mistake.

### The r of 儿, and other syllables with no vowel
- In a list, the r of 儿 is always neutral, and a digit from 1 to 4 after it is the tone of the syllable
  before. So `nǎr`, `nar3`, `nǎr3`, `na3r` and `na3 r5` are one reading. Two different tones (`nǎr4`) are
  a mistake, and so is such a digit when a break or a digit comes before the r (`na r3`, `na3r2`).
- A typed digit from 1 to 4 after the r of 儿 is the tone of the syllable before, if no break or digit
  comes between them. So `nar3` and `nr3` find 哪儿, but `na'r3` doesn't. An r that's an initial keeps
  its own tone, so `nar4` finds both 那儿 and 纳入.
- In letters that are spelled out, a syllable may end in one r of 儿, if no break or digit comes before
  that r. So `zhongguor` can't mean 中国人 in a phrase, but `zhongguo'r` can. Alone, m, n, ng, hm, hng
  and r don't count as spelled out.

### Slipped cells and stray quotes
- A row with more or fewer cells than the header is a mistake, even if the extra cells are empty. The
  message gives both counts, and says how to mend it. Blank rows are always skipped.
- A row that has the header's number of cells is taken as it stands, even if they have slipped. So
  one that has a stray comma and also lacks a cell can get the wrong lesson or pinyin.
- In a comma or semicolon list, a cell that has both the separator and a line break is a mistake, named
  by its row's first line, since that's how stray quotes, such as ditto marks, take in other rows. An
  honest note with both is refused too: put it on one line, or use other punctuation in it.
- Stray quotes can also end one row and begin the next, which joins them into one. If that has the
  header's number of cells, or a row is joined to the header, it looks just like a cell of two lines,
  and is taken for one.
- In a tab-separated list, every line is a row and every tab ends a cell. Quotes are plain text,
  except that a pair around a whole cell is taken off. So a cell can't have several lines.

### Saving the dictionary
- `--out` has to be a file. `build` refuses its own output, as in `--out /dev/stdout > class.dict` or
  `--out /dev/stderr`, and any pipe or device, such as /dev/null. It exits with 2, and writes nothing.
- If the disk fails in the save's last step, the build fails with the new dictionary already in place.
- On a disk with no journal, such as most USB sticks, a power cut can lose both the old dictionary and
  the new one.

[FORMAT.md](FORMAT.md) describes the file.

## What's proved
`stet prove` checks these rules for every input. They hold for every run that ends without a panic,
which is a crash, and only the dictionary's reader is proved never to panic. src/rules.stet joins the
main proofs, from the lists' rows through the file to the answers. The proofs leave out some jobs that
these rules rely on, and [What's only tested](#whats-only-tested) lists them.

**Typed text**
- Pinyin is read as just the letters, breaks and tones that were written. No apostrophe after a
  letter, and no tone, is dropped or moved. Text is refused only if it has no letters, an unknown
  symbol, a tone or ü's dots out of place, or two tones on a letter. The proof starts once
  Unicode's NFKD has taken the accents off their letters.

**Lookups and readings**
- A lookup offers every listed word that's learned and fits, by its best division, and no other
  word.
- A word is offered only if one of its syllables ends at each break, and each typed tone is right for
  its syllable. A tone on the r of 儿 can be that of the syllable before, but never across a break.
  No syllable takes two letters that have tone marks.
- Complete spellings come before matches by initials, and a word is complete exactly when all its
  letters were typed. In each of those two parts, the lesson in focus leads, if there is one. Then
  words with fewer initials come first. Ties go to the earlier lesson, and then to the word's stored
  position.
- A lookup with a focus offers just the same words as one without, each with the same lesson and label.
- `readings` gives every reading that the character has in the learned words, and no other.
- Both commands print their whole answer, and nothing else. A lookup's rows are numbered from 1, and
  each has its word, its lesson and the right label, `complete` or `initials`. Each reading has a row
  with the first lesson that teaches it.

**Phrases**
- A phrase has only words of the dictionary, up to the lesson that's given.
- Its syllables account for every letter, and respect every break, tone and mark, just as one word's
  do in a lookup. Punctuation is read as a break. It's labeled `complete` only if no initial stands
  for a syllable.
- If the letters are spelled out, every phrase that's offered is complete.
- `phrase` prints a row for each phrase that it offers, numbered from 1, and no more than the limit.
  Each row has the latest lesson among its words.

**Word lists**
- If a listed word's pinyin is accepted, its syllables have just its letters, end at each of its
  breaks, and have just its tones. A tone from 1 to 4 on the r of 儿 goes to the syllable before. So
  typing a word as it was listed spells it completely.
- No row is built unless it has as many cells as its header.
- A row that's accepted has the word, the reading and the lesson of its cells. If one is refused,
  the build saves nothing.
- Merging repeated rows leaves one for each reading of a word, with its earliest lesson.

**The file**
- The bytes that `build` saves open again, and hold just the merged rows, each with its characters,
  reading, lesson and position. No search of them is refused as damaged.
- `build` never saves a dictionary that has no words.
- A file is opened only if its magic, its version and its checksum are right.
- No file, however damaged, makes its reader panic or search forever.
- Only `build` changes a file. It saves at most once, to `--out`, and first checks what's there.
- A build succeeds exactly when its save does. A save can fail in its last step, though, with the new
  dictionary already in place.

## What's only tested
`stet test --scripts` tries these on chosen and generated inputs. None of them is proved.

**Word lists**
- A list is split into the right rows and cells, its columns are found, and no row or list is passed
  over. Stray quotes don't hide a row, even one with a mistake of its own, within the limits under
  [Rare cases](#rare-cases).
- Stored positions follow the order of the lists, and the first of two equal rows is the one that's
  kept.
- The right rows are refused, and run-together pinyin with no break is divided in the right places.
- A listed word gets the same reading by marks, by digits or by both, if it keeps pinyin's apostrophes,
  and a digit divides its letters as an apostrophe would. The exception is the few words, such as
  `ǹghēng`, that need a space.
- A good list does get built, up to 160,000 words, and so does a word of 9,000 characters.

**Letters and characters**
- Each syllable of src/spellings.txt can be listed and found, and zh, ch and sh are the only initials
  of two letters. The list itself is taken on trust.
- Accents, wide letters and look-alike radicals become the plain ones. The pairs in src/radicals.txt
  are taken on trust.

**Phrases**
- `phrase` finds a phrase when one fits, and offers the best ones, in order and once each, with a focus
  or without. It offers initials when the letters aren't spelled out, says "more phrases fit" just when
  they do, and is `stuck at` the right letter. Punctuation ends a word, and the characters and
  punctuation are printed in their places. All this is compared with a model that lists every way to
  divide the letters.
- Learning more words never takes a phrase away, except through `--limit`. If its punctuation fits in
  two places, that can move.
- A later lesson's words change neither the order of phrases nor a message.
- `phrase` takes under a second for 300 letters against 10,000 words, with the usual limit, with a
  focus or without.

**Commands and what they print**
- No command gives up with an error on good input. The command line is read correctly, and the messages
  and exit codes are right.
- No word is offered twice, and no reading is printed twice.
- Readings get their marks in the right places, and tables line up. A character's readings, and the
  words beside them, come in the right order.

**The file**
- The checksum catches a file that's cut short or has a changed bit, and a forged file is refused where
  it breaks the format. A search checks only the nodes that it visits.
- A build that exits with 0 leaves a dictionary that opens, whatever `--out` names and wherever its
  output goes. Nothing else, such as the summary, gets into the file. Streams, descriptors, links and
  devices are tried on the built program.
- The check of `--out` stops `build` from replacing a word list.
- If `build` is killed, or the power or the disk fails, the dictionary is the old one or the new one,
  unless the disk has no journal.
