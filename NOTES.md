# Notes

## Rules that must always hold
1. A word or a phrase that I'm offered has nothing from a lesson after mine, accounts for every
   letter, and respects every apostrophe and tone that I typed.
   - My apostrophe always ends a syllable: `xi'an` never gives me 先, and `na'r4` never 那儿.
   - `ma3` never gives me 妈, and `nar3` never 那儿.
   - Two letters with tone marks never fit the same syllable: `xīān` never gives me 先.
2. Words that I spelled in full come before words that only match by initials, with `--focus` too.
3. `lookup` offers me every word that I've learned and that fits, however my letters have to be
   divided. `--focus` changes only their order.
4. No phrase is left out for one that ranks worse, however my letters have to be divided.
5. Learning more words never takes away a phrase that I was offered, except through `--limit`. Its
   punctuation may move, if that fits in two places.
6. Nothing that `phrase` prints, messages included, depends on the words of a later lesson.
7. A character keeps every reading that the teacher supplied.
8. A word gets the same reading whether I write its tones as marks, as digits or as both, if I keep
   pinyin's apostrophes. There's one exception: a few words with marks, such as `ǹghēng`, `m̄mā` and
   蛾儿 as `ér`, are refused unless a space divides them.
9. Every row of my lists is either built or refused, and none is built unless it has as many cells as
   its header. No quote can make one vanish. There's one exception: rows that stray quotes join, and
   that can't be told from a cell of several lines, are taken for such a cell. README.md says which
   those are.
10. A build that exits with 0 leaves a dictionary that opens, and one that fails or is refused leaves
    my files as they were. There's one exception: if the disk fails in the save's last step, `build`
    exits with 2, though the new dictionary may be in place.
11. A damaged dictionary is refused.

## Other rules

### Word lists
- A list's cells are set apart by commas, semicolons or tabs, whichever its first row uses to name the
  columns. Spaces around a cell are ignored, and between tabs, so are those around its quotes.
- A header's columns all count toward its number of cells, even those with no name. A row with another
  number is one mistake, and anything else that's wrong with it is only named once that's mended.
- Reading a comma or semicolon list stops at a quote that CSV doesn't allow, so later mistakes aren't
  named. Reading any list stops at a CR with no LF after it, except within CSV's quotes, where that
  counts as a line break.
- A lesson is a whole number from 0 to 4294967295.
- A listed syllable has to be one of Mandarin's (src/spellings.txt), and has at most one mark.
- The right reading is the teacher's job, and a wrong one builds with no warning. So `哪里,nǎr,1`
  builds, and 恋爱 listed as `liànài`, without its apostrophe, is stored as lià nài. Nor is there a
  warning for a syllable with no tone, as in `好,hao` and `你好,ni hao3`. But a word of several syllables
  with no tone at all is refused, since its tones were probably forgotten.
- A listed r with a tone from 1 to 4 is a mistake if it begins the word or follows another r.

### Dictionaries
- `build` replaces only a dictionary or an empty file. The same lists always give the same bytes. A
  dictionary's offsets have to fit in 32 bits.
- A build that has saved its dictionary exits with 0, even if it can't print its summary. It says so
  on standard error.
- An old dictionary may store a tone on an r, as in `na ř`, or a radical where a list now gives a
  character, or 戶, 黃 or 靑 for a radical. It opens and is read as it's stored. Building it again
  mends it.

### Letters and characters
- Capitals and full-width letters count as plain ones.
- In lists and in `readings`, a look-alike radical counts as the character that Unicode gives for it.
  But ⼾ (U+2F3E), ⿈ (U+2FC8) and ⾭ (U+2FAD) count as 户, 黄 and 青, though Unicode gives 戶, 黃 and 靑,
  which stay if they're written as such. Radicals that look like no common character, such as ⺮ and ⻊,
  are kept.
- `u` isn't ü after l or n, so `nu` doesn't find 女, and `lue` doesn't find 略. After j, q, x and y
  they're the same, and `stuck at` writes u there, as pinyin does.
- A mark on the r of 儿 counts as a digit after it does, so `nař` is nǎr.

### Lookups and phrases
- Only listed words are offered: listing 银行 doesn't make 行 a word, and `ni` doesn't offer 你好. A word
  whose two readings both fit is offered once for each.
- Only a listed reading matches. 哪儿 listed as `nǎr` is typed `nar`, and not `naer`. That holds even
  for a tone that changes in speech, so a teacher who wants both `bu4shi4` and `bu2shi4` lists 不是
  twice.
- A lookup that finds nothing doesn't say whether a later lesson has a match.
- If 儿 is listed by itself as `r`, it can carry the tone of the word before it in a phrase, so `nar3`
  gives 哪 and 儿.
- A tone digit is a break when `phrase` decides whether letters are spelled out, so `ha3o` is and
  `h3ao` isn't.
- `lookup` refuses punctuation. In `phrase`, what Unicode counts as a form of `,.?!` or `。`, such as
  `．`, is that punctuation. `…` is three full stops, and so a mistake, as is any other punctuation, such
  as `、`. Punctuation isn't one of a phrase's characters, so 南，安安南，南 and 南安，安南，南, which both
  fit `nan,anan,n`, count as one phrase. It's punctuated by the way that ranks best. If two ways have
  the same words and as many initials, the one whose earlier word takes more letters wins.
- `--focus` can name a lesson after `--lesson`, which changes nothing. It can change the lesson that a
  phrase shows, if the same characters can be made of other words, and those now rank best.
