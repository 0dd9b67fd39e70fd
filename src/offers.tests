import ./encoder
import ./samples { SampleTone, SampleLesson, Word, entries_from, entries_of }

fn offered(entries: [Entry], typed: Str, lesson: Lesson, focus: Lesson? = none) -> List<Offer> {
  file = encoder.encode(words.without_repeats(entries))
  look_up(dictionary.open(file), letters.parse(typed), lesson, focus)
}

fn words_offered(rows: [Str], typed: Str, lesson: Lesson, focus: Lesson? = none) -> Text {
  offered(entries_of(rows), typed, lesson, focus).map(offer => offer.entry.word()).join(" ")
}

test "complete spellings come first, even from a later lesson" {
  rows = ["下安哪,xià ān nǎ,1", "喜爱你,xǐ ài nǐ,1", "下年,xià nián,2", "西安,xī ān,9", "先,xiān,8"]
  expect words_offered(rows, "xian", 9) == "先 西安 下年 喜爱你"
  expect words_offered(rows, "xian", 8) == "先 下年 喜爱你"
  expect words_offered(rows, "xian", 0) == ""
}

test "ties go to the earlier lesson, and then to the teacher's order" {
  expect words_offered(["它,tā,2", "她,tā,1", "塔,tǎ,1", "他,tā,1"], "ta", 2) == "她 塔 他 它"
}

test "a reading that's taught later isn't offered early for a character that's known" {
  rows = ["长,cháng,1", "长,zhǎng,5"]
  expect words_offered(rows, "zhang", 4) == ""
  expect words_offered(rows, each("chang", "zhang"), 5) == "长"
}

test "the lesson in focus leads, and each group keeps its order" {
  rows = ["最后,zuìhòu,2", "住,zhù,3", "中,zhōng,2", "这,zhè,1", "找,zhǎo,2", "最好,zuìhǎo,0"]
  expect words_offered(rows, "zh", 3) == "这 中 找 住 最好 最后"
  expect words_offered(rows, "zh", 3, 2) == "中 找 最后 这 住 最好"
  expect words_offered(rows, "zh", 3, 0) == "最好 这 中 找 住 最后"
}

test "a focus never puts initials before a complete spelling" {
  rows = ["下年,xià nián,1", "喜爱你,xǐ ài nǐ,2", "先,xiān,1", "西安,xī ān,2"]
  expect words_offered(rows, "xian", 2, 2) == "西安 先 喜爱你 下年"
  expect words_offered(rows[..3], "xian", 2, 2) == "先 喜爱你 下年"
}

// What's compared of an offer.
data Summary { initials: Int, lesson: Int, position: Int }

fn summaries_of(offers: [Offer]) -> List<Summary> {
  offers.map(offer => Summary {
    initials: offer.initials,
    lesson: offer.entry.lesson,
    position: offer.entry.position,
  })
}

// The model tries every way to cut the typed text, and shares no code with the program.

// Returns all that can be typed after a part's spelling or its initial.
fn model_endings(part: samples.Part) -> List<Text> {
  plain: List<Text> = ["", "'", "{part.tone}"]
  if not part.has_r { return plain }

  var endings = plain.flat_map(ending => ["r", "r'", "r5"].map(r => ending + r))
  endings.push("r{part.tone}")
  if part.tone != 5 { endings.push("r{samples.mark_of(part.tone)}") }
  endings
}

// Returns what follows these letters, if the text begins with them. One may have the tone's mark.
fn model_rest(typed: Str, form: Str, tone: SampleTone) -> Str? {
  mark = samples.mark_of(tone)
  for at in 1..=form.size {
    if not typed.starts_with(form[..at]) { return none }
    if typed[at..].strip_prefix(mark) is some(rest) { return rest.strip_prefix(form[at..]) }
  }

  typed[form.size..]
}

// Returns the number of initials in each way that the text can be typed for these parts.
fn model_divisions(typed: Str, parts: [samples.Part]) -> List<Int> {
  part = parts.first() else return if typed.is_empty() { [0] } else { [] }
  full = part.spelling.name
  var forms: List<(Text, Int)> = [(full, 0)]
  if full.size > 1 { forms.push((full[..1], 1)) }
  if full.starts_with("zh") { forms.push(("zh", 1)) }

  var counts = List<Int>()
  for (form, cost) in forms {
    after = model_rest(typed, form, part.tone) else continue
    for ending in model_endings(part) {
      if after.strip_prefix(ending) is some(rest) {
        counts.extend(model_divisions(rest, parts[1..]).map(count => count + cost))
      }
    }
  }

  counts
}

// Returns the offers in order.
fn model(listed: [Word], typed: Str, lesson: Int) -> List<Summary> {
  var found = List<Summary>()
  for position, word in listed {
    is_repeat = listed[..position].any(
      other => other.parts == word.parts and other.lesson <= word.lesson
    ) or listed.any(other => other.parts == word.parts and other.lesson < word.lesson)
    if is_repeat or word.lesson > lesson { continue }
    if model_divisions(typed, word.parts).min() is some(initials) {
      found.push(Summary { initials, lesson: word.lesson, position })
    }
  }

  found.sorted_by(offer => (offer.initials, offer.lesson, offer.position))
}

// Moves the words of one lesson to the top, and then the complete spellings, which always lead.
fn model_focused(found: [Summary], focus: Int) -> List<Summary> {
  moved =
    found.filter(offer => offer.lesson == focus) + found.filter(offer => offer.lesson != focus)
  moved.filter(offer => offer.initials == 0) + moved.filter(offer => offer.initials > 0)
}

type Ending = nothing | apostrophe | right_tone | any_tone(SampleTone)
type Typing { size: u8, ending: Ending, after_r: Ending }

fn Ending.typed_for(self, part: samples.Part) -> Text {
  match self {
    :nothing => ""
    :apostrophe => "'"
    :right_tone => "{part.tone}"
    :any_tone(tone) => "{tone}"
  }
}

// Random letters would seldom match, so each query is a listed word, typed more or less well.
fn type_badly(word: Word, habits: [Typing; 3]) -> Text {
  var typed = ""
  for at, part in word.parts {
    size = Int(habits[at].size) % 4
    typed.add(if size == 0 { part.spelling.name } else { part.spelling.name.first_bytes(size) })
    typed.add(habits[at].ending.typed_for(part))
    if part.has_r { typed.add("r{habits[at].after_r.typed_for(part)}") }
  }

  typed
}

test "lookups agree with a model, with any focus or none" (
  listed: List<Word>,
  habits: [Typing; 3],
  lesson: SampleLesson,
) {
  entries = entries_from(listed)
  file = encoder.encode(words.without_repeats(entries))
  focuses: [Lesson?; 6] = [none, 0, 1, 2, 3, 4]
  for word in listed.first_items(8) {
    typed = type_badly(word, habits)
    unfocused = model(listed, typed, lesson)
    for focus in focuses {
      offers = look_up(dictionary.open(file), letters.parse(typed), u32(lesson), focus)
      expected = if focus is some(practised) {
        model_focused(unfocused, practised)
      } else {
        unfocused
      }

      expect summaries_of(offers) == expected
      expect offers.all(offer => offer.entry == entries[offer.entry.position])
    }
  }
}

// Tries every query of up to four keys, on every word of one or two parts.
fn expect_short_queries_agree(parts: [samples.Part], keys: [Str]) {
  var listed = List<Word>()
  for first in parts {
    listed.push(Word { parts: [first], lesson: 1 })
    for second in parts { listed.push(Word { parts: [first, second], lesson: 0 }) }
  }

  file = encoder.encode(entries_from(listed))
  opened = dictionary.open(file)
  var queries: List<Text> = [""]
  for _ in 0..4 {
    queries = queries.flat_map(query => keys.map(key => query + key))
    for typed in queries {
      offers = look_up(opened, letters.parse(typed), 1, none)
      expect summaries_of(offers) == model(listed, typed, 1)
    }
  }
}

test "every short query agrees with the model, on every word of two syllables" {
  parts = samples.SampleSpelling.all.map(spelling => samples.Part { glyph: 0, spelling, tone: 3 })
  expect_short_queries_agree(parts, ["a", "n", "z", "h", "xi", "n'", "a3"])
}

test "every short query with an r agrees with the model, whichever r it is" {
  var parts = List<samples.Part>()
  for spelling in [samples.SampleSpelling.e, :er, :ru] {
    for tone in 3..=4 {
      for has_r in [false, true] { parts.push(samples.Part { glyph: 0, spelling, tone, has_r }) }
    }
  }

  expect_short_queries_agree(parts, ["e", "e'", "e3", "r", "r3", "r4", "r5"])
}

test "every short query with marks agrees with the model, whichever letters have them" {
  var parts = List<samples.Part>()
  for spelling in [samples.SampleSpelling.a, :an, :n, :na, :xi, :xian, :zha] {
    for has_r in [false, true] {
      parts.push(samples.Part { glyph: 0, spelling, tone: 3, has_r })
    }
  }

  mark = samples.mark_of(3)
  marked = ["a", "n", "xi", "z", "h", "r"].map(key => "{key}{mark}")
  expect_short_queries_agree(parts, marked.map(key => key[..]) + ["a", "n", "n3"])
}

// The claims take the list of spellings as it is, and the model has only a few of them. This also
// fills the syllable table, so that its indexes need both of their bytes.
const spellings_text: [u8] = embed "spellings.txt"

test "every syllable is found in full and by its initial, and by no other start of it" {
  spellings = spellings_text.words().map(word => Text(word.utf8_lossy()))
  expect spellings.size == 421
  rows = spellings.flat_map(
    each => (if each == "r" { [5].list() } else { [1, 2, 3, 4, 5].list() }).map(
      tone => "好,{each}{tone},1"
    )
  )
  entries = entries_of(rows.map(row => row[..]))
  file = encoder.encode(entries)
  opened = dictionary.open(file)
  for spelling in spellings {
    for size in 1..=spelling.size {
      typed = spelling[..size]
      found = look_up(opened, letters.parse("{typed}5"), 1, none)
        .filter(offer => offer.entry.reading[0].spelling == spelling.bytes)
        .map(offer => (offer.entry.reading[0].tone, offer.initials))
      if size == spelling.size {
        expect found == [(:neutral, 0)]
      } else if size == 1 or typed is "zh" | "ch" | "sh" {
        expect found == [(:neutral, 1)]
      } else {
        expect found == []
      }
    }
  }
}
