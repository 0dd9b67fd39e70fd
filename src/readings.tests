import ./samples { entries_of }

fn uses(rows: [Str], character: Char, lesson: Lesson) -> List<Text> {
  uses_of(character, entries_of(rows), lesson)
    .map(each => "{syllables.with_marks([each.syllable])} in {each.entry.word()}")
}

test "a character has the readings of all the words that it's in, up to the lesson" {
  rows = ["行,xíng,1", "银行,yínháng,3", "不行,bùxíng,2", "银,yín,1"]
  expect uses(rows, '行', 3) == ["xíng in 行", "háng in 银行", "xíng in 不行"]
  expect uses(rows, '行', 2) == ["xíng in 行", "xíng in 不行"]
  expect uses(rows, '好', 3) == []
}

test "a character that's twice in a word counts once for each reading" {
  expect uses(["谢谢,xièxie,1"], '谢', 1) == ["xiè in 谢谢", "xie in 谢谢"]
  expect uses(["常常,chángcháng,1"], '常', 1) == ["cháng in 常常"]
}
