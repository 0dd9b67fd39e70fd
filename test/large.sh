#!/bin/sh
# Runs each command on lists far larger than a class's. There's no limit on a list or a word.
set -eu

expect_lines() {
  [ "$(wc -l < out)" -eq "$1" ] || { echo "expected $1 lines, but got $(wc -l < out)"; exit 1; }
}

# 160,000 words: every four of these 20 characters, in 40 lessons.
awk 'BEGIN {
  n = split("你 好 妈 马 吗 先 西 安 中 国 学 生 老 师 女 绿 爱 我 是 人", character, " ")
  split("ni3 hao3 ma1 ma3 ma5 xian1 xi1 an1 zhong1 guo2 xue2 sheng1 lao3 shi1 nv3 lv4 ai4 wo3 shi4 ren2", pinyin, " ")
  print "word,pinyin,lesson"
  for (a = 1; a <= n; a++) for (b = 1; b <= n; b++) for (c = 1; c <= n; c++) for (d = 1; d <= n; d++)
    print character[a] character[b] character[c] character[d] "," pinyin[a] pinyin[b] pinyin[c] pinyin[d] "," a + d
}' > many.csv
"$PROGRAM" build many.csv -o many.dict > out
grep -q 'wrote 160,000 words' out
"$PROGRAM" lookup many.dict mmmm -l 40 > out
expect_lines 81
"$PROGRAM" lookup many.dict mmmm -l 40 --focus 10 > focused
head -n 9 focused | grep -c 'lesson 10' | grep -qx 9
[ "$(cut -c 3- focused | sort)" = "$(cut -c 3- out | sort)" ]
"$PROGRAM" lookup many.dict mmmm -l 6 > out
expect_lines 9
"$PROGRAM" lookup many.dict zhongguoxuesheng -l 40 > out
echo '1  中国学生  zhōng guó xué shēng  lesson 21  complete' | diff - out
"$PROGRAM" readings many.dict 好 -l 40 > out
expect_lines 1
"$PROGRAM" phrase many.dict mmmmmmmm -l 40 --limit 1000 > out
expect_lines 1000
"$PROGRAM" phrase many.dict mmmmmmmm -l 40 --limit 1000 --focus 10 > out
expect_lines 1000
head -n 1 out | grep -q '吗妈妈吗吗妈妈吗 '

# The same words between tabs, with a stray quote in every row.
awk -F, '{ print $1 "\t" $2 "\t5\" tall\t" $3 }' many.csv > many.tsv
"$PROGRAM" build many.tsv -o tabs.dict > out
cmp many.dict tabs.dict

# One word of 9,000 characters, which makes a deep tree, and letters with very many divisions.
repeat() { awk -v text="$1" 'BEGIN { for (i = 0; i < 3000; i++) printf "%s", text }'; }
printf 'word,pinyin,lesson\n%s,%s,1\n' "$(repeat 南安南)" "$(repeat nan2an1nan2)" > long.csv
"$PROGRAM" build long.csv -o long.dict > out
"$PROGRAM" lookup long.dict "$(repeat nanan)" -l 1 > out
expect_lines 1
"$PROGRAM" readings long.dict 南 -l 1 > out
expect_lines 1
"$PROGRAM" phrase long.dict "$(repeat nanannan)" -l 1 > out
expect_lines 1
