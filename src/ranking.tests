import ./samples { entries_of }

// Writes each phrase with a dot between its words. The rows are in the order of their rank.
fn ranked(rows: [Str], text: Str, count: Size = 10) -> List<Text> {
  learned = entries_of(rows)
  sentence = sentences.parse(text)
  best(sentence, learned, count, _ => true)
    .map(phrase => phrase.map(span => learned[span.word].word()).join("."))
}

test "fewest initials come first, then fewest words, and then the better word from the left" {
  rows = ["下,xià,1", "你,nǐ,1", "西,xī,1", "安,ān,1", "鲜,xiān,1", "先,xiān,1", "下年,xià nián,1"]
  expect ranked(rows, "xian", 5) == ["鲜", "先", "西.安", "下年", "下.你"]
  expect ranked(["他,tā,1", "她,tā,1"], "tata") == ["他.他", "他.她", "她.他", "她.她"]
}

test "later words decide between two divisions that begin with the same word" {
  expect ranked(["中,zhōng,1", "好,hǎo,1", "哈安,hā ān,1", "啊,ā,1"], "zha")
    == ["中.啊", "中.好.啊", "中.哈安"]
  expect ranked(["中,zhōng,1", "哈,hā,1", "啊,ā,1"], "zha") == ["中.哈", "中.啊", "中.哈.啊"]
  expect ranked(["中,zhōng,1", "啊,ā,1", "哈,hā,1"], "zha") == ["中.啊", "中.哈", "中.哈.啊"]
}

test "the same characters are one phrase, unless their readings differ" {
  rows = ["中国,Zhōngguó,1", "人,rén,1", "中国人,Zhōngguórén,1", "中国,zhōngguo,1"]
  expect ranked(rows, "zhongguoren") == ["中国人", "中国.人"]
  expect ranked(rows, "zhongguo2ren") == ["中国人"]
}

test "a phrase that can be made in very many ways doesn't crowd out the next" {
  rows = ["妈,mā,1", "妈妈,mā mā,1", "吗,ma,1"]
  expect ranked(rows, "ma".repeat(100), 2)
    == ["妈妈.".repeat(49) + "妈妈", "妈" + ".妈妈".repeat(49) + ".吗"]
}
