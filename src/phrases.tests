import random
import ./samples { entries_of }

fn answer_for(
  rows: [Str],
  text: Str,
  lesson: Lesson = 1,
  limit: Limit = 10,
  focus: Lesson? = none,
) -> Text {
  sentence = sentences.parse(text)
  match compose(learned_words(entries_of(rows), lesson, focus), sentence, limit) {
    :offered(phrases, has_more) => phrases.map(phrase => phrase.text(sentence)).join(" ")
      + if has_more { " ..." } else { "" }
    :stuck(at) => "stuck at {at}"
  }
}

test "letters that are spelled out never stand for initials" {
  rows = ["我,wǒ,1", "很,hěn,1", "吗,ma,1", "你,nǐ,1", "国,guó,1", "爱,ài,1", "忙,máng,2"]
  expect answer_for(rows, "wohenmang") == "stuck at 5"
  expect answer_for(rows, "wohenmang", 2) == "我很忙"
  expect answer_for(rows, "wan") == "stuck at 0"
  expect answer_for(rows, "w'a'n") == "我爱你"

  // It's the whole text that counts, and not each clause.
  expect answer_for(rows, "wan,w") == "我爱你，我"
}

test "a syllable that ends in the r of 儿 is spelled out, unless a break or a digit comes first" {
  rows = ["哪儿,nǎr,1", "那,nà,1", "入,rù,1", "中国,Zhōngguó,1", "人,rén,1"]
  expect answer_for(rows, "nar") == "哪儿"
  expect answer_for(rows, each("nar4", "zhongguor")) == "stuck at 0"
  expect answer_for(rows, "na'r4") == "那入"
  expect answer_for(rows, each("zhongguo'r2", "zhongguo2r2")) == "中国人"
}

test "a complete phrase doesn't rule out initials, if the letters aren't spelled out" {
  rows = ["哪儿,nǎr,1", "哪,nǎ,1", "人,rén,1"]
  expect answer_for(rows, "na3r") == "哪儿 哪人"
  expect answer_for(rows, "na3r", limit: 1) == "哪儿 ..."
}

test "a break needn't end a word, but punctuation does" {
  rows = ["西安,Xī'ān,1", "先,xiān,1"]
  expect answer_for(rows, "xi an,xi'an!") == "西安，西安！"
  expect answer_for(rows, "xi,an") == "stuck at 0"
}

test "a tone on the r of 儿 reaches the word before, but not across a break" {
  rows = ["那,nà,1", "哪,nǎ,1", "儿,r,1"]
  expect answer_for(rows, "nar3") == "哪儿"
  expect answer_for(rows, each("na'r3", "na,r3")) == "stuck at 2"
  expect answer_for(rows, "nar2") == "stuck at 0"
  expect answer_for(rows, "narr3") == "stuck at 3"
}

test "there's more only if the limit cuts off a phrase that would be offered" {
  rows = ["她,tā,2", "他,tā,1", "他他,tā tā,1"]
  expect answer_for(rows, "tata", 2, 3) == "他他 他她 她他 ..."
  expect answer_for(rows, "tata", 2, 4) == "他他 他她 她他 她她"
}

test "it's stuck after the longest beginning whose rest is spelled out, or else the longest" {
  rows = ["我,wǒ,1", "吗,ma,1", "慢,màn,1"]
  expect answer_for(rows, "womang") == "stuck at 2"
  expect answer_for(rows, "womangx") == "stuck at 5"
  expect answer_for(rows, "woma3") == "stuck at 2"
  expect answer_for(rows, "wmax") == "stuck at 0"
  expect answer_for(rows, "wo", 0) == "stuck at 0"
}

test "a phrase whose punctuation fits in two places is offered once" {
  offered = answer_for(["南,nán,1", "安,ān,1"], "nan,anan,n", limit: 1000).words().list()
  expect offered.filter(phrase => phrase.replace("，", "") == "南安安南南") == ["南，安安南，南"]
}

test "the lesson in focus wins at the first word that differs, and not by its number of words" {
  rows = ["他,tā,1", "她,tā,2", "它,tā,3"]
  expect answer_for(rows, "tatata", 2, 5, 2) == "她她她 她她他 她他她 她他他 他她她 ..."
  expect answer_for(rows, "ta", 3, focus: 3) == "它 他 她"
  expect answer_for(rows, "ta", 3, 1, 3) == "它 ..."
}

test "fewest initials and fewest words come before the lesson in focus" {
  expect answer_for(["中国,Zhōngguó,1", "钟,zhōng,2", "过,guò,2"], "zhongguo", 2, focus: 2)
    == "中国 钟过"
  expect answer_for(["我,wǒ,1", "啊,a,1", "爱,ài,2"], "w'a", 2, focus: 2) == "我啊 我爱"
}

test "a focus can choose which words make a phrase, and so its lesson" {
  entries = entries_of(["中,zhōng,1", "国人,guórén,1", "中国,Zhōngguó,2", "人,rén,1"])
  for (focus, lesson) in [(1, 1), (2, 2)] {
    learned = learned_words(entries, 2, u32(focus))
    :offered(phrases, _) =
      compose(learned, sentences.parse("zhongguoren"), 10) else panic("it fits")
    expect phrases.map(phrase => Int(phrase.lesson())) == [lesson]
  }
}

// The model lists every way that words can take the letters, and shares no code with the program.

data Sound { spelling: Text, tone: Int }
data Row { characters: Text, sounds: List<Sound>, lesson: Int }

// A typed letter. What follows it is nothing, a tone digit, an apostrophe or a comma. `mark` is the
// tone that's written on it.
data Key { letter: Text, after: Text, mark: Int? = none }

// `ranks` has each word's lesson and row, and `left` the number of letters that remain after it.
data Way { initials: Int = 0, ranks: List<(Int, Int)> = [], left: List<Int> = [] }

// A word of the lesson in focus beats any other, as if that lesson came before lesson 0.
fn Way.ranks_for(self, focus: Int?) -> List<(Int, Int)> {
  @ranks.map(((lesson, row)) => (if lesson == focus { -1 } else { lesson }, row))
}

fn letters_of(keys: [Key]) -> Text { keys.map(key => key.letter).join("") }

// Returns the end and the number of initials of each way that a word's sounds can begin at `at`.
fn model_ends(keys: [Key], at: Int, tone_before: Int, sounds: [Sound]) -> List<(Int, Int)> {
  sound = sounds.first() else return [(at, 0)]
  var found = List<(Int, Int)>()
  for end in at + 1..=keys.size {
    piece = letters_of(keys[at..end])
    is_initial = piece.size == 1 or piece == "zh"
    if not sound.spelling.starts_with(piece) or not (is_initial or piece == sound.spelling) {
      continue
    }

    if keys[at..end - 1].any(key => key.after != "") { continue }
    if keys[end - 1].after == "," and sounds.size > 1 { continue }
    marks = keys[at..end].filter_map(key => key.mark)
    if marks.size > 1 { continue }
    is_joined_r = sound.spelling == "r" and at > 0 and keys[at - 1].after == ""
    tones = marks + keys[at..end].filter_map(key => key.after.to_int())
    if tones.any(tone => tone != sound.tone and not (is_joined_r and tone == tone_before)) {
      continue
    }

    for (last, initials) in model_ends(keys, end, sound.tone, sounds[1..]) {
      found.push((last, initials + if piece == sound.spelling { 0 } else { 1 }))
    }
  }

  found
}

fn repeats_earlier_lesson(row: Row, rows: [Row]) -> Bool {
  rows.any(other => other.lesson < row.lesson and Row { ..other, lesson: row.lesson } == row)
}

fn model_ways(
  rows: [Row],
  lesson: Int,
  keys: [Key],
  at: Int = 0,
  tone_before: Int = 0,
) -> List<Way> {
  if at == keys.size { return [Way {}] }
  var found = List<Way>()
  for position, row in rows {
    if row.lesson > lesson or repeats_earlier_lesson(row, rows) { continue }
    for (end, initials) in model_ends(keys, at, tone_before, row.sounds) {
      for rest in model_ways(rows, lesson, keys, end, row.sounds[row.sounds.size - 1].tone) {
        found.push(Way {
          initials: initials + rest.initials,
          ranks: [(row.lesson, position)].list() + rest.ranks,
          left: [keys.size - end].list() + rest.left,
        })
      }
    }
  }

  found
}

const spellings_text: Str = embed "spellings.txt"

const full_syllables: Set<Text> = Set.of(
  spellings_text.words()
    .filter(word => word is not "m" | "n" | "ng" | "hm" | "hng" | "r")
    .map(word => Text(word))
)

fn model_is_spelled_out(keys: [Key]) -> Bool {
  for end in 1..=keys.size {
    piece = letters_of(keys[..end])
    if (full_syllables.has(piece) or full_syllables.has(piece.trim_suffix("r")))
        and keys[..end - 1].all(key => key.after == "")
        and model_is_spelled_out(keys[end..]) {
      return true
    }
  }

  keys.is_empty()
}

// Returns a line for each phrase, with no limit, or else one that says where it's stuck.
fn model(rows: [Row], lesson: Int, keys: [Key], focus: Int?) -> List<Text> {
  var ways = model_ways(rows, lesson, keys)
  if model_is_spelled_out(keys) { ways.retain(way => way.initials == 0) }

  if ways.is_empty() {
    spelled = List
      .filled_by(keys.size + 1, at => at)
      .filter(at => model_ways(rows, lesson, keys[..at]).any(way => way.initials == 0))
    at = spelled.filter(each => model_is_spelled_out(keys[each..])).max() else spelled.max() else 0
    return ["stuck at {at}"]
  }

  var lines = Map<(Text, List<Sound>), Text>()
  for way in ways.sorted_by(way => (way.initials, way.ranks.size, way.ranks_for(focus), way.left)) {
    used = way.ranks.map(rank => rows[rank.1])
    var text = ""
    for at, row in used {
      text.add(
        row.characters + if keys[keys.size - way.left[at] - 1].after == "," { "，" } else { "" }
      )
    }

    same = (used.map(row => row.characters).join(""), used.flat_map(row => row.sounds))
    latest = used.map(row => row.lesson).max() else 0
    if not lines.has(same) { lines[same] = "{text} {way.ranks} {latest} {way.initials}" }
  }

  lines.values()
}

// A class has only three sounds, so that its words overlap and often make the same phrase.
fn draw_class(edit rng: random.Rng) -> List<Row> {
  families = ["a an n na nan", "e er r ru na", "a ha zha za r"]
  spellings = families[rng.below(3)].words().list()
  sounds = List.filled_by(3, _ => {
    spelling = spellings[rng.below(spellings.size)]
    Sound { spelling, tone: if spelling == "r" { 5 } else { 3 + rng.below(3) } }
  })

  List.filled_by(2 + rng.below(5), _ => {
    size = [1, 1, 1, 2, 2, 3][rng.below(6)]
    Row {
      characters: List.filled_by(size, _ => ["一", "一", "好"][rng.below(3)]).join(""),
      sounds: List.filled_by(size, _ => sounds[rng.below(3)]),
      lesson: rng.below(4),
    }
  })
}

// Random letters would seldom fit, so these are listed words, typed more or less well.
fn draw_keys(edit rng: random.Rng, rows: [Row]) -> List<Key> {
  is_hasty = rng.below(2) == 0
  has_marks = rng.below(3) == 0
  var keys = List<Key>()
  for _ in 0..=rng.below(4) {
    for sound in rows[rng.below(rows.size)].sounds {
      typed = sound.spelling.first_bytes(if is_hasty { 1 + rng.below(3) } else { 3 })
      for letter in typed.chars {
        is_marked = has_marks and rng.below(2) == 0
        tone = if sound.tone == 5 { 3 + rng.below(2) } else { sound.tone }
        keys.push(Key { letter: "{letter}", after: "", mark: if is_marked { tone } else { none } })
      }

      // A letter whose mark and digit differ is refused before any phrase is tried.
      edit last = keys[keys.size - 1]
      endings = ["'", ",", "{last.mark else sound.tone}", "{last.mark else (3 + rng.below(3))}"]
      if endings.get(rng.below(10)) is some(ending) { last.after = ending }
    }
  }

  keys.first_items(7).list()
}

fn entries_in(rows: [Row]) -> List<Entry> {
  lines = rows.map(row => {
    pinyin = row.sounds.map(sound => "{sound.spelling}{sound.tone}").join(" ")
    "{row.characters},{pinyin},{row.lesson}"
  })

  words.without_repeats(entries_of(lines.map(line => line[..])))
}

fn sentence_of(keys: [Key]) -> Sentence {
  sentences.parse(keys.map(key => key.letter + samples.mark_of(key.mark) + key.after).join(""))
}

fn line_of(phrase: Phrase, sentence: Sentence) -> Text {
  ranks = phrase.words.map(word => (word.entry.lesson, word.entry.position))
  "{phrase.text(sentence)} {ranks} {phrase.lesson()} {phrase.initials}"
}

fn expect_drawn_phrases_agree(seed: u64, has_focus: Bool) {
  var rng = random.new(seed)
  for _ in 0..20 {
    rows = draw_class(edit rng)
    keys = draw_keys(edit rng, rows)
    lesson = 1 + rng.below(3)
    focus: Int? = if has_focus { rng.below(4) } else { none }
    expected = model(rows, lesson, keys, focus)
    learned = learned_words(entries_in(rows).reversed(), u32(lesson), focus.map(each => u32(each)))
    sentence = sentence_of(keys)
    for limit in [1, 2, 5, 1000] {
      match compose(learned, sentence, limit) {
        :stuck(at) => expect expected == ["stuck at {at}"]
        :offered(phrases, has_more) => {
          expect phrases.map(phrase => line_of(phrase, sentence)) == expected.first_items(limit)
          expect has_more == (expected.size > limit)
        }
      }
    }
  }
}

test "phrases agree with a model, at any limit" (seed: u64) {
  set_time_limit(120s)
  expect_drawn_phrases_agree(seed, has_focus: false)
}

test "phrases with a focus agree with the model, at any limit" (seed: u64) {
  set_time_limit(120s)
  expect_drawn_phrases_agree(seed, has_focus: true)
}

test "learning more words never takes a phrase away, except through the limit" (seed: u64) {
  set_time_limit(120s)
  var rng = random.new(seed)
  for _ in 0..20 {
    rows = draw_class(edit rng)
    entries = entries_in(rows)
    sentence = sentence_of(draw_keys(edit rng, rows))
    focus = u32(rng.below(5))
    var earlier = Set<(Text, List<Syllable>)>()
    for lesson in 0..=3 {
      var offered = Set<(Text, List<Syllable>)>()
      answer = compose(learned_words(entries, u32(lesson), focus), sentence, 1000)
      if answer is :offered(phrases, has_more) {
        if has_more { break }
        for phrase in phrases {
          offered.add((phrase.text(sentence).replace("，", ""), phrase.reading()))
        }
      }

      expect earlier.difference(offered).map(lost => lost.0) == []
      earlier = offered
    }
  }
}
