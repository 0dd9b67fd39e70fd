# Reviews

## 2027-01-09, of d401d0c

### What I tried
- About 32,000 random `lookup` and `phrase` commands on 2,000 small lists, against a model written
  apart from the project's, with ties, repeats, tones, breaks, punctuation, the r of 儿, `--focus` and
  `--limit`. All agreed, and so did the 32 cases in examples.jsonl and ticket.jsonl.
- Every pair of syllables that have a vowel, listed by marks, by digits and by both (bug 2).
- Lists with byte-order marks, CRs, stray quotes, slipped cells, UTF-16 and odd symbols, and the
  same list twice. Odd typed text and odd numbers for the options.
- Dictionaries cut short, replaced during lookups, reached through links and pipes (bug 1), and a
  save that fails part of the way.
- Speed: the slowest 300 letters that I could make against 10,000 words took 0.7 s. 30,000 letters
  took under 3 s, and 3,000 initials with `--limit 1000` took 4 s and 930 MB.

### Bugs
Both are small. I found none in `lookup`, `phrase` or `readings`.

**1. A build to standard output reports success, but leaves a damaged dictionary.**

    $ pinyin build sample/lessons.csv --out /dev/stdout > class.dict    # exits with 0
    $ pinyin lookup class.dict ma --lesson 9
    pinyin: class.dict is damaged: build it again

It should write a dictionary that opens, or refuse with 2 as it does when standard output is a pipe,
since a build that succeeds is meant to have saved one. The file has 1,326 bytes: the dictionary's
1,296, and then the line `wrote 25 words in 1,296 bytes`. Building it again that way does the same.

**2. A few words are built from tone digits, but refused with marks.** Rule 8 in NOTES.md says that
a word gets the same reading either way, and none of these lacks an apostrophe. So each should be
built as it is from its digits, or the rule should give the exception. A space between the syllables
gets round it.

| Row that's refused | What `build` says | Row that's built |
|-|-|-|
| `嗯哼,ǹghēng,1` | can't be divided into Mandarin syllables | `嗯哼,ng4heng1,1` |
| `姆妈,m̄mā,1` | can't be divided into Mandarin syllables | `姆妈,m1ma1,1` |
| `蛾儿,ér,1` | 蛾儿 has 2 characters, but ér has 1 syllable | `蛾儿,e2r,1`, which is printed as `ér` |

### For the owner to decide
These follow README.md and NOTES.md, but could hurt a user, and none gives a warning. " / " separates
a list's lines.

1. **Should two typed tone marks mean two syllables, as they do in a list?** With 先 in lesson 1 and
   西安 in lesson 2, `lookup` of `xīān` gives 先 first, as `complete`. `xi1an1` gives only 西安. `phrase`
   offers 先 for `xīān` too.
2. **Should a row with more cells than the header be refused in every list?** `lesson,word,pinyin` /
   `1,好,hǎo,hào` builds, and the reading hào is lost.
3. **Should a short row be refused if a column follows `lesson`?** In `word,pinyin,lesson,page` /
   `好,hǎo,1`, a lesson cell that was left out makes the page the lesson, so a word can come early.
4. **Should `--focus` outrank a complete spelling?** This is open question 1 in NOTES.md, and the
   program does as it says.

You've already accepted these gaps, and each is still as described:
- `word,pinyin,english,lesson,page` / `千,qiān,1,000,9` offers a lesson 9 word from lesson 0.
- `unit,word,pinyin,lesson,note,page,a,b` / `A,好,hǎo,1,"` / `",很,hěn,1` builds without 很.
- `晚安,wǎnān,1` is stored as wǎ nān, so `wan'an` doesn't find it. Nor does `hao3` find `好,hao,1`.

I didn't try the disk failing in the save's last step, or a power cut.

## 2027-01-09, a second review, of 8bfb3fe

### What I tried
- 1,000 random sets of lists, of up to about 2,000 rows, written by another CSV writer with any
  separator and order of columns, notes that look like rows, and mixed ways to write a tone. Each gave
  the same bytes as the build of 33bc6b4 gave for the plain rows.
- On those, 7,000 `readings` against a model of my own. In 6,000 phrases of up to 20 words, with
  many homophones, a small `--limit` gave the start of `--limit 1000`, and taking out the later
  lessons changed nothing. Without `--focus`, phrases and lookups matched the program of c77ac7a.
- 10,000 forged dictionaries with a right checksum, through each command that reads one. None panicked.
- 300 builds killed part of the way, and 100 rounds of eight builds to one file at once. The
  dictionary was always a whole one.
- `--out` as a folder, a pipe, a hard link, an open descriptor and the list itself. Closed and full
  output streams, repeated options, and file names that aren't UTF-8.
- 500,000 words, 3,000 lists, 16,384 columns, a million blank rows, 200,000 mistakes and 70,000
  homophones. No command took much over a second.
- 300 letters against 10,000 words made of s syllables. Words of up to 8 characters took at most
  0.5 s. Words of 10 to 20 took up to 1.3 s, which is over README.md's second, but no class has such a list.

### Bugs
I found no new one. The code hasn't changed, so the two above are still open.

### For the owner to decide
These follow README.md and NOTES.md, and none gives a warning. They're numbered on from those above.

5. **Should a row with the wrong number of cells be refused if its pinyin could have slipped?** Only
   the lesson is guarded, but English such as man, she, he, you and long is pinyin too. This widens
   questions 2 and 3, and refusing every row whose cells don't match the header would settle them all.
   - `lesson,word,english,pinyin` / `1,人,person, man,rén` stores 人 as `man`, and `ren` finds nothing.
   - `lesson,word,pinyin,english` / `1,你,you`, which lacks its pinyin, stores 你 as `you`.
   - A row that's appended to a list with no final line break joins the last one. So
     `word,pinyin,lesson,meaning` / `好,hǎo,1,good很,hěn,1,very` builds without 很.
6. **Should a word with no vowel make a phrase complete?** m, n, ng and r don't count toward letters
   being spelled out, but once one is a learned word, it can hide the phrase that was meant.
   - With 我, 爱 and 你, `phrase` of `woain` gives 我爱你. Once 嗯 `ǹ` is learned, it gives only 我爱嗯.
   - With 中国 and 人, `zhongguor` gives 中国人. Once 儿 `r` is learned, it gives only 中国儿.
   - With 你, 吗 and 嗯 `ǹg`, but not yet 忙, `nimang` gives 你吗嗯 as `complete`, and isn't stuck.
7. **Should the syllable `r` be refused for a character other than 儿 or 兒?** `哪里,nǎr,1`, a slip for
   哪儿, builds, and `readings` then says that 里 is read `r`.
