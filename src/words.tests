import ./samples { entries_of, row_of }

test "a repeated word counts from its earliest lesson, wherever that is in the list" {
  entries = entries_of(["好,hǎo,5", "好,hao3,2", "好,hǎo,2", "好,hǎo,7"])
  expect without_repeats(entries) == [entries[1]]
}

test "another reading, or another word with the same reading, isn't a repeat" {
  rows = ["好,hǎo,1", "好,hào,9", "他,tā,1", "她,tā,1"]
  expect without_repeats(entries_of(rows)).map(entry => row_of(entry))
    == ["好,hǎo,1", "好,hào,9", "他,tā,1", "她,tā,1"]
}

test "a radical that looks like a character is that character" {
  entries = entries_of(["\u{2f08},rén,1", "\u{4eba},rén,2"])
  expect without_repeats(entries).map(entry => row_of(entry)) == ["\u{4eba},rén,1"]
}

test "a radical that looks like a simplified character is that character" {
  entries = entries_of(["\u{2ed3},cháng,1", "\u{957f},cháng,2", "\u{2ec4}\u{5b89},xī ān,3"])
  expect without_repeats(entries).map(entry => row_of(entry)) == ["长,cháng,1", "西安,xī ān,3"]
}

// No character in common use looks like these, so a class that learns them sees them as listed.
const only_radicals = "⺀⺇⺑⺪⺮⺵⺷⺸⺽⻇⻊⻕⻞⻡"

fn has_property(character: Char, name: Str) -> Bool {
  ranges = unicode.property_ranges(name) else panic("Unicode has that property")
  ranges.chunks(2).any(range => range[0] <= Int(character) <= range[1])
}

test "every radical in Unicode counts as one ordinary character, unless it's only a radical" {
  for code in 0x2e80..0x3000 {
    radical = Char.of(u32(code)) else panic("it isn't a surrogate")
    if not has_property(radical, "Radical") { continue }
    [character] = characters_of("{radical}") else panic("a radical is one character")
    if only_radicals.char_list().has(radical) {
      expect character == radical
    } else {
      expect (radical, has_property(character, "Unified_Ideograph")) == (radical, true)
    }
  }
}

// What a class reads each Kangxi radical as, from U+2F00 on. Where a radical is printed like a
// character of simplified Chinese, it's that one. The rest are only parts of characters, or are
// plainly traditional, as 馬 is.
const kangxi_characters = """
  一丨丶丿乙亅二亠人儿入八冂冖冫几凵刀力勹匕匚匸十卜卩厂厶又口囗土士夂夊夕大女子宀
  寸小尢尸屮山巛工己巾干幺广廴廾弋弓彐彡彳心戈户手支攴文斗斤方无日曰月木欠止歹殳毋
  比毛氏气水火爪父爻爿片牙牛犬玄玉瓜瓦甘生用田疋疒癶白皮皿目矛矢石示禸禾穴立竹米糸
  缶网羊羽老而耒耳聿肉臣自至臼舌舛舟艮色艸虍虫血行衣襾見角言谷豆豕豸貝赤走足身車辛
  辰辵邑酉釆里金長門阜隶隹雨青非面革韋韭音頁風飛食首香馬骨高髟鬥鬯鬲鬼魚鳥鹵鹿麥麻
  黄黍黑黹黽鼎鼓鼠鼻齊齒龍龜龠
  """

test "every Kangxi radical counts as the character that a class reads it as" {
  characters = kangxi_characters.replace("\n", "").char_list()
  expect characters.size == 214
  for index, character in characters {
    radical = Char.of(u32(0x2f00 + index)) else panic("it isn't a surrogate")
    expect characters_of("{radical}") == [character]
  }
}

test "an ordinary character stays itself, and no look-alike becomes 戶, 黃 or 靑" {
  ordinary = unicode.property_ranges("Unified_Ideograph") else panic("Unicode has that property")
  for code in 0..0x40000 {  // All of Unicode's Chinese characters are in these four planes.
    character = Char.of(u32(code)) else continue
    counted = characters_of("{character}")
    if ordinary.chunks(2).any(range => range[0] <= code <= range[1]) {
      expect counted == [character]
    } else {
      expect (code, counted.any(each => each is '戶' | '黃' | '靑')) == (code, false)
    }
  }
}
