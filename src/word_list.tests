import ./samples { Word, mend_short_row, row_of, with_digits }

fn rows_in(text: Str) -> List<Text> {
  var entries = List<Entry>()
  expect read_into(edit entries, text) == []
  entries.map(entry => row_of(entry))
}

fn mistakes_in(text: Str) -> List<Text> {
  var entries = List<Entry>()
  read_into(edit entries, text).map(mistake => "{mistake.line}: {mistake.message}")
}

fn lines_refused(text: Str) -> List<Int> {
  var entries = List<Entry>()
  read_into(edit entries, text).map(mistake => mistake.line)
}

test "a list can be saved in any of a spreadsheet's ways" {
  text = each(
    "word,pinyin,lesson\n你好,nǐ hǎo,1\n",
    "\u{feff}Word,Pinyin,Lesson\r\n\"你好\",\"ni3 hao3\",1\r\n,,\r\n",
    "word;pinyin;lesson\n\n你好\u{3000}; nǐhǎo ;01",
    "lesson\tswahili\tpinyin\tword\n1\thabari, jambo\tnǐhǎo\t你好\n",
  )
  expect rows_in(text) == ["你好,nǐ hǎo,1"]
}

test "positions go on from one list to the next" {
  var entries = List<Entry>()
  for _ in 0..2 {
    expect read_into(edit entries, "word,pinyin,lesson\n一,yī,1\n〇,líng,0") == []
  }

  expect entries.map(entry => entry.position) == [0, 1, 2, 3]
}

test "every bad row is reported with its line" {
  text = """
    word,pinyin,lesson
    你好,nǐ,1
    好,hǎo,1

    hello,hǎo,1
    你好,ni hao,1
    好,hao7,1
    好,hǎo,-1
    好,hǎo,4294967296
    好,hǎo,
    ,hǎo,1
    好,hǎo
    好,"hǎo,1
    """
  expect mistakes_in(text) == [
    "2: 你好 has 2 characters, but nǐ has 1 syllable",
    "5: the word \"hello\" has something other than Chinese characters",
    "6: the pinyin \"ni hao\" has no tones: if they're all neutral, write 5 after each syllable",
    "7: the pinyin \"hao7\" has a digit that isn't a tone: use 1 to 4, or 5 for the neutral tone",
    "8: the lesson \"-1\" isn't a whole number from 0 to 4294967295",
    "9: the lesson \"4294967296\" isn't a whole number from 0 to 4294967295",
    "10: the lesson is missing",
    "11: the word is missing",
    "12: the row has 2 cells, but the header has 3: {mend_short_row}",
    "13: a quote isn't closed",
  ]
}

test "a few words with marks are refused unless a space divides them" {
  (word, joined, spaced, digits) = each(
    ("嗯哼", "ǹghēng", "ǹg hēng", "ng4heng1"),
    ("姆妈", "m̄mā", "m̄ mā", "m1ma1"),
    ("蛾儿", "ér", "é r", "e2r"),
  )
  expect lines_refused("word,pinyin,lesson\n{word},{joined},1") == [2]
  expect samples.entries_of(["{word},{spaced},1"]) == samples.entries_of(["{word},{digits},1"])
}

test "a list needs its header" {
  expect mistakes_in("") == ["1: the list is empty"]
  expect mistakes_in("好,hǎo,1\n")
    == ["1: the first row has to name the columns word, pinyin and lesson"]
  expect mistakes_in("word,pinyin,lesson,Lesson\n") == ["1: more than one column is named lesson"]
  expect rows_in("word,pinyin,lesson\n") == []
}

// A row of a generated list: a word, nothing, or a word with one thing wrong.
type Fault = no_word | latin_word | extra_syllable | stray_tone | no_lesson | cut_short
type Row = good(Word) | blank | bad(Word, Fault)

// How a generated list's lines are written. Its four columns are rotated to begin at
// `first_column`.
type Format { separator: Separator, first_column: u8, has_crlf: Bool }

table Separator | text: Str {
  comma         | ","
  semicolon     | ";"
  tab           | "\t"
}

// The cells are the word, its pinyin, a note that needs its quotes, and the lesson.
fn Row.cells(self) -> List<Text> {
  (:good(word) | :bad(word, _)) = self else return ["", "", "", " "]
  var cells: List<Text> = [word.characters(), word.pinyin(), `"a, ""b""; c"`, "{word.lesson}"]
  if self is :bad(_, fault) {
    match fault {
      :no_word => cells[0] = ""
      :latin_word => cells[0].add("x")
      :extra_syllable => cells[1].add(" ma1")
      :stray_tone => cells[1].add("1")
      :no_lesson => cells[3] = "soon"
      :cut_short => {}
    }
  }

  cells
}

fn Format.line(self, cells: [Text], is_cut: Bool = false) -> Text {
  first = Int(@first_column) % 4
  turned = cells[first..] + cells[..first]
  turned[..if is_cut { 2 } else { 4 }].join(@separator.text) + if @has_crlf { "\r\n" } else { "\n" }
}

fn Format.header(self, note: Str = "note") -> Text { @line(["word", "pinyin", note, "lesson"]) }

fn Format.word_line(self, word: Word, note: Str) -> Text {
  @line([word.characters(), word.pinyin(), note, "{word.lesson}"])
}

test "each row that isn't blank is added as it's written, or else reported" (
  rows: List<Row>,
  format: Format,
) {
  var text = format.header()
  var good = List<(Text, Text, Int)>(), bad_lines = List<Int>()
  for index, row in rows {
    text.add(format.line(row.cells(), row is :bad(_, :cut_short)))
    match row {
      :good(word) => good.push((word.characters(), word.pinyin(before_r: " "), word.lesson))
      :bad(_, _) => bad_lines.push(index + 2)
      :blank => {}
    }
  }

  var entries = List<Entry>()
  expect read_into(edit entries, text).map(mistake => mistake.line) == bad_lines
  expect entries.map(entry => (entry.word(), with_digits(entry.reading), Int(entry.lesson))) == good
  expect entries.map(entry => Int(entry.position)) == List.filled_by(good.size, at => at)
}

// Slipped rows, which have more or fewer cells than their header.

// What becomes of a cell, where _ stands for what it held.
table Slip  | cells: List<Text> {
  in_place  | ["_"]
  left_out  | []
  split     | ["_", "_"]
  split_off | ["_", ""]
}

// Every order of these columns.
fn orders_of(names: [Text]) -> List<List<Text>> {
  if names.is_empty() { return [[]] }
  names.flat_map(first => {
    orders_of(names.filter(name => name != first)).map(rest => [first] + rest)
  })
}

test "in any order of columns, a row is built only if none of its cells has slipped" {
  slip = each(Slip.all)
  separator = each(Separator.all).text

  // The ignored cells could pass for a lesson and for pinyin.
  row = Map.of_pairs([
    ("word", "好"),
    ("pinyin", "hǎo"),
    ("lesson", "9"),
    ("page", "12"),
    ("english", "man"),
  ])
  for header in orders_of(row.map((name, _) => Text(name))) {
    for slipped in header {
      cells = header.flat_map(name => {
        held = row.get(name) else panic("the header has the row's names")
        (if name == slipped { slip } else { :in_place }).cells.map(cell => cell.replace("_", held))
      })

      text = "{header.join(separator)}\n{cells.join(separator)}\n{separator}\n"
      if slip == :in_place {
        expect (text, rows_in(text)) == (text, ["好,hǎo,9"])
      } else {
        counts = "2: the row has {cells.size} cells, but the header has 5"
        expect (text, mistakes_in(text).map(each => each.starts_with(counts))) == (text, [true])
      }
    }
  }
}

test "a long row is a mistake, with advice that suits the list's separator" {
  (separator, advice) = each(
    (",", "remove any extra cell, put quotes around a cell that has a comma"),
    (";", "remove any extra cell, put quotes around a cell that has a semicolon"),
    ("\t", "remove any extra cell or tab"),
  )
  (text, size) = each(
    ("word,pinyin,lesson\n千,qiān,7,12\n", 4),
    ("word,pinyin,lesson\n千,qiān,7,", 4),
    ("word,pinyin,lesson,english\n千,qiān,7,1,000\n", 5),
    ("word,pinyin,english,lesson\n千,qiān,1,000,7\n", 5),
    ("word,pinyin,english,lesson\n千,qiān,thousand,7,elfu\n", 5),
    ("lesson,word,pinyin\n1,好,hǎo,hào\n", 4),
  )
  counts = "the row has {size} cells, but the header has {size - 1}"
  expect mistakes_in(text.replace(",", separator))
    == ["2: {counts}: {advice}, or give each row its own line"]
}

test "a slipped row with a line break is reported by its count, with advice about stray quotes" {
  (text, size) = each(
    // A ditto mark ends one row, and another begins the next.
    ("lesson,word,pinyin,note\n1,好,hǎo,\"\n\",妈,mā,mother\n", 7),
    ("word,pinyin,lesson,note\n好,hǎo,1,\"\n\",hào,6\n", 6),
    // These have a note of two lines. With its comma, the second would fail `check_quotes` too.
    ("word,pinyin,lesson,note\n好,hǎo,1,\"good\nwell\",nzuri\n", 5),
    ("word,pinyin,lesson,note\n好,hǎo,1,\"good,\nwell\",nzuri\n", 5),
  )
  advice = "remove any stray quote, and give each row one cell for each column"
  expect mistakes_in(text) == ["2: the row has {size} cells, but the header has 4: {advice}"]
}

test "a header's unnamed columns count, and a blank row can have any number of cells" {
  expect rows_in("word,pinyin,lesson,\n,\n好,hǎo,1,\n, ,,,,\n") == ["好,hǎo,1"]
  expect mistakes_in("word,pinyin,lesson,\n好,hǎo,1\n")
    == ["2: the row has 3 cells, but the header has 4: {mend_short_row}"]
}

// Quotes, and the rows that stray ones could hide.

test "quotes keep a comma or a line break in its cell" {
  text = each(
    "word,pinyin,lesson,note,swahili\n好,hǎo,1,\"good\nwell\",nzuri\n\"\n\",,,,,\n",
    "word,pinyin,lesson,note,page,unit\n好,hǎo,1,\"good\nwell\",12,3\n",
  )
  expect rows_in(text) == ["好,hǎo,1"]
  expect rows_in("word,pinyin,english,lesson,page\n千,qiān,\"1,000\",7,12\n") == ["千,qiān,7"]
}

const hidden =
  "a cell's quotes may take in another row: remove any stray quote, or put the note on one line"

test "a stray quote doesn't take the rows after it into its cell" {
  expect mistakes_in("word,pinyin,lesson,note\n好,hǎo,1,\"\n妈,mā,1,\"\n") == ["2: {hidden}"]
  expect rows_in("word\tpinyin\tnote\tlesson\n好\thǎo\t\"\t9\n妈\tmā\t\"\t1\n")
    == ["好,hǎo,9", "妈,mā,1"]
  expect mistakes_in("word,pinyin,lesson,\"note\n寸,cùn,1,1.3\"\n") == ["1: {hidden}"]
}

test "a header's stray quote is reported before the column that it spoils" {
  expect mistakes_in("word,pinyin,\"lesson\n寸,cùn,1\"\n") == ["1: {hidden}"]
}

test "a note can have a line break or the list's separator, but not both" {
  (separator, other) = each((",", ";"), (";", ","))
  line_break = each("\n", "\r\n", "\r")
  start = "word,pinyin,lesson,note\n好,hǎo,1,".replace(",", separator)
  expect rows_in("{start}\"good{separator} well\"\n") == ["好,hǎo,1"]
  expect rows_in("{start}\"good{other}{line_break}well\"\n") == ["好,hǎo,1"]
  expect mistakes_in("{start}\"good{separator}{line_break}well\"\n") == ["2: {hidden}"]
}

// A note as it's typed into a list, where | stands for the separator. A spreadsheet would save only
// those that are well formed as CSV.
table Note | typed: Str                              | is_well_formed: Bool {
  plain    | "good"                                  | true
  quoted   | "\"好| hǎo| 3\""                        | true
  lines    | "\"as in\n你好 nǐ hǎo\n\"\"hello\"\"\"" | true
  ditto    | "\""                                    | false
  unclosed | "\"good"                                | false
  number   | "1|000"                                 | false
  series   | "one|2| 3|"                             | false
  unopened | "good\""                                | false
}

// Between tabs, quotes neither do harm nor hold a cell together.
fn Note.is_allowed(self, separator: Separator) -> Bool {
  if separator == :tab { not (@typed.has('|') or @typed.has('\n')) } else { @is_well_formed }
}

type NotedRows = List<(Word, Note)> where it.size <= 4

test "whatever its notes hold, a list that's accepted has every word in its own lesson" (
  rows: NotedRows,
  format: Format,
) {
  var text = format.header()
  for (word, note) in rows {
    text.add(format.word_line(word, note.typed.replace("|", format.separator.text)))
  }

  var entries = List<Entry>()
  if read_into(edit entries, text).is_empty() {
    expect entries == samples.entries_from(rows.map(row => row.0))
  } else {
    expect rows.any(row => not row.1.is_allowed(format.separator))
  }
}

// A quote that has strayed into a cell, where _ stands for what the cell held.
table Stray | typed: Str {
  ditto     | "\""
  opening   | "\"_"
  closing   | "_\""
}

// Returns the row's line once for each way that a quote can stray into one of its cells.
fn Format.with_stray_quote(self, row: Row) -> List<Text> {
  // After a quote, the two cells of a row that's cut short are just like the end of an honest note.
  is_cut = row is :bad(_, :cut_short)
  columns: List<Int> = if is_cut { [2] } else { [0, 1, 2, 3] }
  columns.flat_map(column => Stray.all.map(stray => {
    var cells = row.cells()
    cells[2] = "good"
    cells[column] = stray.typed.replace("_", cells[column])
    @line(cells, is_cut)
  }))
}

test "no two stray quotes make a row vanish, even one with a mistake of its own" (
  first: Word,
  second: Word,
  fault: Fault?,
  format: Format,
) {
  header = format.header()
  lower: Row = if fault is some(flaw) { :bad(second, flaw) } else { :good(second) }
  for above in format.with_stray_quote(:good(first)) {
    for below in format.with_stray_quote(lower) {
      var entries = List<Entry>()
      is_refused = not read_into(edit entries, header + above + below).is_empty()
      expect is_refused or (fault is none and entries == samples.entries_from([first, second]))
    }
  }
}

// Telling the separator from the punctuation in a note.

test "a list's notes can have more commas than it has tabs" {
  header = "word\tpinyin\tlesson\tmeaning in English, Swahili, Kikuyu, Luo, Kamba"
  expect rows_in("{header}\n好\thǎo\t1\tgood, nzuri\n") == ["好,hǎo,1"]
}

type Separators = List<Separator> where it.size <= 12

// A cell that's punctuated with the separators that the format doesn't use, so it needs no quotes.
fn Format.punctuated(self, marks: [Separator]) -> Text {
  marks.filter(mark => mark != @separator).map(mark => "a{mark.text}").join("") + "z"
}

test "other separators in an ignored column don't change how a list is read" (
  heading: Separators,
  rows: List<(Word, Separators)>,
  format: Format,
) {
  var text = format.header(format.punctuated(heading))
  for (word, marks) in rows { text.add(format.word_line(word, format.punctuated(marks))) }

  var entries = List<Entry>()
  expect read_into(edit entries, text) == []
  expect entries == samples.entries_from(rows.map(row => row.0))
}

// Tab-separated lists, where quotes are plain text.

test "between tabs, only a pair of quotes around a whole cell is taken off" {
  header = "word\tpinyin\tlesson\n"
  expect rows_in("\u{feff}\"\"\n{header}\" 好 \"\t \"hǎo\" \t\"1\"\n\"\"\t\"\"\n") == ["好,hǎo,1"]
  word = each("\"", "\"好", "好\"", "\"\"好\"\"", "\"好\"好")
  expect lines_refused("{header}{word}\thǎo\t1\n") == [2]
}

test "between tabs, quotes don't keep a tab or a line break in a cell" {
  header = "word\tpinyin\tnote\tlesson\n"
  expect lines_refused("{header}好\thǎo\t\"good\twell\"\t1\n") == [2]
  expect lines_refused("{header}\n好\thǎo\t\"good\nwell\"\t1\n") == [3, 4]
  expect mistakes_in("word\tpinyin\tlesson\tnote\n好\thǎo\t1\t\"\r妈\tmā\t1\t\"\n")
    == ["2: a CR isn't followed by an LF"]
}

table Scrap | text: Str {
  quote     | "\""
  word      | "tall"
  space     | " "
  comma     | ","
  semicolon | ";"
}

type Scraps = List<Scrap> where it.size <= 4
type TabbedRow { word: Word, note: Scraps, has_quotes: Bool }

// A line with these cells and a note, which is typed just as it is.
fn Format.tabbed(self, cells: [Text], note: [Scrap], has_quotes: Bool) -> Text {
  typed = cells.map(cell => if has_quotes { "\"{cell}\"" } else { cell })
  @line([typed[0], typed[1], note.map(scrap => scrap.text).join(""), typed[2]])
}

test "a tab-separated list has a row for each line, whatever quotes its notes hold" (
  heading: Scraps,
  has_quotes: Bool,
  rows: List<TabbedRow>,
  first_column: u8,
  has_crlf: Bool,
) {
  format = Format { separator: :tab, first_column, has_crlf }
  var text = format.tabbed(["word", "pinyin", "lesson"], heading, has_quotes)
  for row in rows {
    cells: List<Text> = [row.word.characters(), row.word.pinyin(), "{row.word.lesson}"]
    text.add(format.tabbed(cells, row.note, row.has_quotes))
  }

  var entries = List<Entry>()
  expect read_into(edit entries, text) == []
  expect entries == samples.entries_from(rows.map(row => row.word))
}
