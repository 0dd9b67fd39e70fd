import ./listed_pinyin

fn initials(typed: Str, pinyin: Str) -> Int? {
  fewest_initials(letters.parse(typed), listed_pinyin.parse_reading(pinyin))
}

test "the same letters can be divided for different words" {
  expect initials("xian", each("xiān", "xī ān")) == 0
  expect initials("fangan", each("fāng àn", "fǎn gǎn")) == 0
  expect initials("xian", "xī ài nǐ") == 2
}

test "any syllable can go by its initial" {
  expect initials(each("nih", "nhao"), "nǐ hǎo") == 1
  expect initials("nh", "nǐ hǎo") == 2
  expect initials(each("zg", "zhg"), "zhōng guó") == 2
  expect initials("zh", "zuì hòu") == 2
  expect initials("ah", "ài hào") == 2
}

test "every letter and every syllable has to be used, and half a spelling isn't an initial" {
  expect initials(each("ni", "nihaoa", "niha", "hao"), "nǐ hǎo") is none
  expect initials("zh", "zài") is none
}

test "an apostrophe forces a break" {
  expect initials("xi'an", "xiān") is none
  expect initials("xi'an", "xī ān") == 0
  expect initials("fang'an", "fǎn gǎn") is none
  expect initials("z'h", "zhōng") is none
}

test "a tone has to be that of the syllable that it's typed in" {
  expect initials(each("ni3hao3", "nihao3", "nǐhao", "nihǎo3"), "nǐ hǎo") == 0
  expect initials("n3h3", "nǐ hǎo") == 2
  expect initials(each("ni2hao", "nihào", "nh4", "nihǎo4"), "nǐ hǎo") is none
  expect initials("xiān", "xī ān") == 0
  expect initials("xiàn", "xì ān") is none
  expect initials("ma5", "ma") == 0
  expect initials("ma5", "mā") is none
}

test "a tone after the r of 儿 is that of the syllable before, unless a break comes between" {
  expect initials(each("nar3", "nǎr3", "nař"), "nǎr") == 0
  expect initials("nr3", "nǎr") == 1
  expect initials("ger1men", "gērmen") == 0
  expect initials(each("nar3", "nr3", "na'r4", "na4r4", "nǎr4", "nàr3"), "nàr") is none
  expect initials("yidianr4", "yìdiǎnr") is none
}

test "an r that's an initial keeps its own tone, and so does the r of 儿 with a 5 or 0" {
  expect initials(each("nar4", "na'r4", "nǎr4"), "nǎ rù") == 1
  expect initials("nar3", "nǎ rù") is none
  expect initials(each("nar5", "nar0", "na'r5", "na3r5"), "nǎr") == 0
}

test "letters with very many divisions are quick" {
  // Each three syllables can take "nanan" as n-a-nan or as nan-a-n.
  expect initials("nanan".repeat(60), "nan2 an1 nan2 ".repeat(60)) is not none
}
