# Notes

## Open questions
1. Should the syllable `r` be refused for a character other than 儿 or 兒? Today `哪里,nǎr,1`, a slip
   for 哪儿, builds with no warning. This is question 7 in REVIEWS.md.
2. Does rule 16 cover where a phrase's punctuation stands? It's taken not to, since the same characters
   and reading count as one phrase. With 南 and 安, `nan,anan,n` offers 南，安安南，南. Once 南安 is
   learned, that phrase is printed as 南安，安南，南.

## Rules that must always hold
1. My apostrophe always ends a syllable: `xi'an` never gives me 先, and `na'r4` never 那儿.
2. A tone that I type is always respected: `ma3` never gives me 妈, and `nar3` never 那儿. Two
   letters with tone marks never fit the same syllable: `xīān` never gives me 先.
3. Words that I spelled in full come before words that only match by initials, with `--focus` too.
4. I'm never offered a word from a lesson after mine.
5. `lookup` offers me every word that I've learned and that fits, however my letters have to be
   divided.
6. A character keeps every reading that the teacher supplied.
7. A build that fails or is refused leaves my files as they were, and a damaged dictionary is refused.
   There's one exception: if the disk fails in the save's last step, `build` exits with 2, though the
   new dictionary may be in place.
8. A word gets the same reading whether I write its tones as marks, as digits or as both, if I keep
   pinyin's apostrophes. There's one exception: a few words with marks, such as `ǹghēng`, `m̄mā` and
   蛾儿 as `ér`, are refused unless a space divides them.
9. Every row of my lists is either built or refused. No quote can make one vanish. There's one
   exception: rows that stray quotes join, and that can't be told from a cell of several lines, are
   taken for such a cell. README.md says which those are.
10. A phrase has only words that I've learned, accounts for every letter, and respects every
    apostrophe and tone that I typed.
11. No phrase is left out for one that ranks worse, however my letters have to be divided.
12. Nothing that `phrase` prints, messages included, depends on the words of a later lesson.
13. With `--focus`, a lookup offers me just the same words as without it.
14. Without `--focus`, every answer is what it would be if there were no such option.
15. No row is built unless it has as many cells as its header.
16. Learning more words never takes away a phrase that I was offered, except through `--limit`.
17. If a build exits with 0, its dictionary opens.

## Other rules
- `lookup` offers single listed words, and refuses punctuation. There `woshi` finds nothing unless
  我是 is in a list, and `ni` doesn't offer 你好.
- If 儿 is listed by itself as `r`, it can carry the tone of the word before it in a phrase, so `nar3`
  gives 哪 and 儿.
- What Unicode counts as a form of `,.?!` or `。`, such as `．`, is that punctuation. `…` is three full
  stops, and so a mistake. Any other punctuation, such as `、`, is a mistake too.
- Punctuation isn't one of a phrase's characters. So 南，安安南，南 and 南安，安南，南, which both fit
  `nan,anan,n`, count as one phrase, which is punctuated by the way that ranks best. If two ways have
  the same words and as many initials, the one whose earlier word takes more letters wins. So
  learning a word can move such a phrase's punctuation.
- A tone digit is still a break when `phrase` decides whether letters are spelled out, so `ha3o` is
  and `h3ao` isn't.
- `stuck at` writes ü as u after j, q, x and y, as pinyin does.
- Only a listed tone matches, even if it changes in speech. A teacher who wants both `bu4shi4` and
  `bu2shi4` lists 不是 twice.
- `--lesson` is required, so that forgetting it can't show later words. It includes that lesson.
- `--focus` can name a lesson after `--lesson`. That changes nothing, since none of its words is offered.
- `--focus` can change the lesson that a phrase shows, if the same characters can be made of other
  words, and those now rank best.
- A lesson is a whole number from 0 to 4294967295. A dictionary's offsets have to fit in 32 bits.
- A lookup that finds nothing doesn't say whether a later lesson has a match.
- Only listed words are offered: listing 银行 doesn't make 行 a word. A word whose two readings both
  fit is offered once for each.
- A listed syllable has to be one of Mandarin's (src/spellings.txt), and has at most one mark.
- Pinyin's apostrophes are the teacher's job, and `build` gives no warning where one is missing. 恋爱
  listed as `liànài` is stored as lià nài.
- A listed syllable with no tone is neutral, with no warning, as in `好,hao` and `你好,ni hao3`. But a
  word of several syllables with no tone at all is refused, since its tones were probably forgotten.
- `u` isn't ü after l or n, so `nu` doesn't find 女, and `lue` doesn't find 略. After j, q, x and y
  they're the same.
- 哪儿 listed as `nǎr` is typed `nar`, and not `naer`.
- A mark on the r of 儿 counts as a digit after it does, so `nař` is nǎr. A listed r with a tone from
  1 to 4 is a mistake if it begins the word or follows another r.
- A dictionary that stores a tone on an r, as in `na ř`, opens and is read as it's stored. Building it
  again mends it.
- Capitals and full-width letters count as plain ones, and a look-alike radical as the character
  that Unicode gives for it. Radicals that look like no common character, such as ⺮ and ⻊, are kept.
  If a dictionary stores any other radical, building it again mends it.
- The radicals ⼾ (U+2F3E), ⿈ (U+2FC8) and ⾭ (U+2FAD) count as 户, 黄 and 青, in lists and in
  `readings`, though Unicode gives 戶, 黃 and 靑. Those stay if they're written as such. If a dictionary
  has one of them for its radical, it still opens, and building it again mends it.
- A build that has saved its dictionary exits with 0, even if it can't print its summary. It says so
  on standard error.
- A list's cells are set apart by commas, semicolons or tabs, whichever its first row uses to name the
  columns. Spaces around a cell are ignored, and between tabs, so are those around its quotes.
- A header's columns all count toward its number of cells, even those with no name. A row with another
  number is one mistake, and anything else that's wrong with it is only named once that's mended.
- Reading a comma or semicolon list stops at a quote that CSV doesn't allow, so later mistakes aren't
  named. Reading any list stops at a CR with no LF after it, except within CSV's quotes, where that
  counts as a line break.
- `build` replaces only a dictionary or an empty file. The same lists always give the same bytes.
