#!/bin/sh
# 300 letters against 10,000 words take under a second. That's measured in processor time, so that a
# busy machine can't fail it.
set -eu

# Builds 10,000 words of one to four of these syllables, beside each syllable as a word by itself.
build_from() {
  awk -v spellings="$1" 'BEGIN {
    srand(1)
    n = split(spellings, spelling, " ")
    split("一 二 三 四 五 六 七 八 九 十 你 好 妈 马 吗 先 西 安 中 国", character, " ")
    print "word,pinyin,lesson"
    for (i = 1; i <= 10000; i++) {
      word = pinyin = ""
      for (size = i <= n ? 1 : 1 + i % 4; size > 0; size--) {
        word = word character[1 + int(rand() * 20)]
        pinyin = pinyin spelling[i <= n ? i : 1 + int(rand() * n)] (1 + int(rand() * 4))
      }
      print word "," pinyin "," 1 + i % 30
    }
  }' > words.csv
  "$PROGRAM" build words.csv -o class.dict > /dev/null
}

# Types a piece again and again, up to 300 letters, and expects ten phrases with this label. It's
# timed with a focus and without.
expect_quick() {
  typed=$(awk -v piece="$1" 'BEGIN { for (i = 0; i < 300; i += length(piece)) printf "%s", piece }')
  for focus in '' --focus=30; do
    (ulimit -t 1 && exec "$PROGRAM" phrase class.dict "$typed" -l 30 $focus > out 2> err)
    [ "$(grep -c "$2\$" out)" -eq 10 ] || { echo "expected ten phrases for $1 $focus"; exit 1; }
    grep -q 'more phrases fit' err
  done
}

build_from 'wo shi xue sheng ni hao ma ta zhong guo ren lao bu qu zai hen de you jia ke'
expect_quick wshxsnhmtzhgrlb initials
expect_quick woshixueshengma complete

# Every word fits at every letter.
build_from 'sa san se si song su sha shan shang she shei sheng shi shou shu shuang shui shuo'
expect_quick s initials
expect_quick sh initials

# The letters can be divided in very many ways.
build_from 'na nan an xi xian'
expect_quick nanxiannan complete
expect_quick nanxiannnx initials

# A complete phrase fits, but initials can stand anywhere too, as the letters aren't spelled out.
build_from 'na nan an xi xian n'
expect_quick nanxiannnn complete
