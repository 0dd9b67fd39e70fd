import ./samples { entries_of, row_of }

test "a repeated word counts from its earliest lesson, wherever that is in the list" {
  entries = entries_of(["好,hǎo,5", "好,hao3,2", "好,hǎo,2", "好,hǎo,7"])
  expect without_repeats(entries) == [entries[1]]
}

test "another reading, or another word with the same reading, isn't a repeat" {
  rows = ["好,hǎo,1", "好,hào,9", "他,tā,1", "她,tā,1"]
  expect without_repeats(entries_of(rows)).map(entry => row_of(entry))
    == ["好,hǎo,1", "好,hào,9", "他,tā,1", "她,tā,1"]
}

test "a radical that looks like a character is that character" {
  entries = entries_of(["\u{2f08},rén,1", "\u{4eba},rén,2"])
  expect without_repeats(entries).map(entry => row_of(entry)) == ["\u{4eba},rén,1"]
}

test "a radical that looks like a simplified character is that character" {
  entries = entries_of(["\u{2ed3},cháng,1", "\u{957f},cháng,2", "\u{2ec4}\u{5b89},xī ān,3"])
  expect without_repeats(entries).map(entry => row_of(entry)) == ["长,cháng,1", "西安,xī ān,3"]
}

// No character in common use looks like these, so a class that learns them sees them as listed.
const only_radicals = "⺀⺇⺑⺪⺮⺵⺷⺸⺽⻇⻊⻕⻞⻡"

fn has_property(character: Char, name: Str) -> Bool {
  ranges = unicode.property_ranges(name) else panic("Unicode has that property")
  ranges.chunks(2).any(range => range[0] <= Int(character) <= range[1])
}

test "every radical in Unicode counts as one ordinary character, unless it's only a radical" {
  for code in 0x2e80..0x3000 {
    radical = Char.of(u32(code)) else panic("it isn't a surrogate")
    if not has_property(radical, "Radical") { continue }
    [character] = characters_of("{radical}") else panic("a radical is one character")
    if only_radicals.char_list().has(radical) {
      expect character == radical
    } else {
      expect (radical, has_property(character, "Unified_Ideograph")) == (radical, true)
    }
  }
}

test "an ordinary character stays itself, and no look-alike becomes the traditional 戶" {
  ordinary = unicode.property_ranges("Unified_Ideograph") else panic("Unicode has that property")
  for code in 0..0x40000 {  // All of Unicode's Chinese characters are in these four planes.
    character = Char.of(u32(code)) else continue
    counted = characters_of("{character}")
    if ordinary.chunks(2).any(range => range[0] <= code <= range[1]) {
      expect counted == [character]
    } else {
      expect (code, counted.has('戶')) == (code, false)
    }
  }
}
