// Reads a teacher's word list: a spreadsheet saved as CSV or TSV, whose first row names the
// columns.
import csv
import unicode
import ./letters { NotPinyin }
import ./listed_pinyin { BadReading }
import ./syllables { Syllable }
import ./words { Entry, Lesson }

pub data Mistake { line: Int, message: Text }

type BadRow { message: Text }

// Where the columns are. Any others, such as a translation, are ignored, but are in the count.
type Columns { word: Int, pinyin: Int, lesson: Int, count: Int }

// Adds the list's good rows to `entries`. Returns a mistake for each of the others, so that the
// teacher can mend them all at once.
pub fn read_into(edit entries: List<Entry>, text: Str) -> List<Mistake> {
  claim (old entries).is_prefix_of(entries)

  // Every row that's tried is either added or reported.
  claim if result.is_empty() {
    parse_row never failed and entries.size == old entries.size + parse_row.calls.size
  }

  claim if result.is_empty() { check_cell_count never failed and check_quotes never failed }
  claim every parse_row returned entry { entries.has(entry) }

  // No row is tried, and so none is built, unless it has as many cells as its header.
  claim before parse_row(cells, columns, _) {
    any parse_header(header) returned found { found == columns and cells.size == header.size }
  }

  separator = separator_of(text)
  source = as_csv(text, separator)
  var reader = csv.reader(source, separator)
  columns = read_header(edit reader, separator) catch e { return [e] }
  var mistakes = List<Mistake>()
  loop {
    next = next_cells(edit reader, separator) catch e { return mistakes + [e] }
    cells = next else return mistakes
    position = u32.of(entries.size) else panic("2^32 entries don't fit in memory")
    {
      // A row that fails both checks is reported by its count, which always shows a mistake. Its
      // quotes may be an honest note's.
      check_cell_count(reader.row, separator, columns)
      check_quotes(reader.row, separator)
      entries.push(parse_row(cells, columns, position))
    } catch e {
      mistakes.push(Mistake { line: reader.line, message: e.message })
    }
  }
}

// Reads the first row that isn't blank. If that's a mistake, no other row can be read.
fn read_header(edit reader: csv.Reader, separator: csv.Separator) -> Columns {
  cells = next_cells(edit reader, separator)
    else fail Mistake { line: 1, message: "the list is empty" }
  {
    // Quotes that take in a row can spoil a column's name too, so they're reported first.
    check_quotes(reader.row, separator)
    parse_header(cells)
  } catch e {
    fail Mistake { line: reader.line, message: e.message }
  }
}

// Moves on to the next row that isn't blank, and returns its cells, or none at the end of the list.
// Fails if the text isn't CSV, and then nothing more can be read.
fn next_cells(edit reader: csv.Reader, separator: csv.Separator) -> List<Text>? {
  loop {
    has_row = reader.next() catch e { fail Mistake { line: e.line, message: "{e.kind.message()}" } }
    if not has_row { return none }
    cells = cells_of(reader.row, separator)
    if not is_blank(cells) { return cells }
  }
}

// The header decides, since a guess can be misled by the punctuation in an ignored column. If no
// separator gives a header, the guess is the best one for saying what's wrong.
fn separator_of(text: Str) -> csv.Separator {
  separators: [csv.Separator; 3] = [',', ';', '\t']
  separators.first_where(each => has_header(text, each)) else csv.guess_separator(text)
}

// This leaves out `check_quotes`, since a header with a stray quote still shows its separator.
fn has_header(text: Str, separator: csv.Separator) -> Bool {
  source = as_csv(text, separator)
  var reader = csv.reader(source, separator)
  first = next_cells(edit reader, separator) catch _ { none }
  cells = first else return false
  _ = parse_header(cells) catch _ { return false }
  true
}

// Between tabs, quotes are plain text, so this escapes them for the CSV reader.
fn as_csv(text: Str, separator: csv.Separator) -> Text {
  if separator != '\t' or not text.has('"') { return text }
  csv.repair(text, separator, csv.Leniency { quotes: :off })
}

fn cells_of(row: [Text], separator: csv.Separator) -> List<Text> {
  row.map(cell => Text(unicode.trim(if separator == '\t' { unquoted(cell) } else { cell })))
}

// Takes off a pair of quotes that's around the whole cell.
fn unquoted(cell: Str) -> Str {
  unicode.trim(cell).strip_prefix("\"")?.strip_suffix("\"") else cell
}

fn is_blank(cells: [Text]) -> Bool { cells.all(cell => cell.is_empty()) }

// Two stray quotes, such as ditto marks, make one cell of all that's between them. An honest note
// can look just the same, so it's refused too.
fn check_quotes(row: [Text], separator: csv.Separator) {
  if row.any(cell => has_line_break(cell) and cell.has(separator)) {
    advice = "remove any stray quote, or put the note on one line"
    fail BadRow { message: "a cell's quotes may take in another row: {advice}" }
  }
}

// Once a cell is left out or split, any other can pass for the pinyin or the lesson.
fn check_cell_count(row: [Text], separator: csv.Separator, columns: Columns) {
  if row.size == columns.count { return }
  sizes = "{row.size.with_noun("cell", "cells")}, but the header has {columns.count}"
  fail BadRow { message: "the row has {sizes}: {how_to_mend(row, separator, columns)}" }
}

// Advice for a row that has more or fewer cells than its header.
fn how_to_mend(row: [Text], separator: csv.Separator, columns: Columns) -> Text {
  if row.any(cell => has_line_break(cell)) {
    return "remove any stray quote, and give each row one cell for each column"
  }

  if row.size < columns.count { return "give it a cell for each column, even an empty one" }
  if separator == '\t' {
    return "remove any extra cell or tab, or give each row its own line"
  }

  name = if separator == ',' { "comma" } else { "semicolon" }
  "remove any extra cell, put quotes around a cell that has a {name}, or give each row its own line"
}

fn has_line_break(cell: Str) -> Bool { cell.has('\n') or cell.has('\r') }

fn parse_header(cells: [Text]) -> Columns {
  Columns {
    word: find_column(cells, "word"),
    pinyin: find_column(cells, "pinyin"),
    lesson: find_column(cells, "lesson"),
    count: cells.size,
  }
}

fn find_column(cells: [Text], name: Str) -> Int {
  if cells.count(cell => cell.equals_no_case_ascii(name)) > 1 {
    fail BadRow { message: "more than one column is named {name}" }
  }

  cells.find_where(cell => cell.equals_no_case_ascii(name))
    else fail BadRow { message: "the first row has to name the columns word, pinyin and lesson" }
}

fn parse_row(cells: [Text], columns: Columns, position: u32) -> Entry {
  claim if succeeds {
    result.characters == words.characters_of(cells[columns.word])
      and result.reading == listed_pinyin.parse_reading(cells[columns.pinyin])
      and cells[columns.lesson].parse_digits(10) is some(lesson)
      and lesson == result.lesson
      and result.position == position
  }

  word = required_cell(cells, columns.word, "word")
  characters = parse_word(word)
  reading = parse_pinyin(required_cell(cells, columns.pinyin, "pinyin"))
  lesson = parse_lesson(required_cell(cells, columns.lesson, "lesson"))
  if characters.size != reading.size {
    has = characters.size.with_noun("character", "characters")
    needs = reading.size.with_noun("syllable", "syllables")
    fail BadRow { message: "{word} has {has}, but {syllables.with_marks(reading)} has {needs}" }
  }

  Entry { characters, reading, lesson, position }
}

fn required_cell(cells: [Text], column: Int, name: Str) -> Str {
  if cells[column].is_empty() { fail BadRow { message: "the {name} is missing" } }
  cells[column]
}

fn parse_word(word: Str) -> List<Char> {
  characters = words.characters_of(word)
  if characters.any(each => unicode.script(each) != :han) {
    fail BadRow { message: "the word \"{word}\" has something other than Chinese characters" }
  }

  characters
}

fn parse_pinyin(pinyin: Str) -> List<Syllable> {
  listed_pinyin.parse_reading(pinyin) catch e {
    reason = match e {
      NotPinyin(:two_tones) => "has two tones on one syllable, and the tones differ"
      NotPinyin(problem) => problem.message
      BadReading(problem) => problem.message
    }

    fail BadRow { message: "the pinyin \"{pinyin}\" {reason}" }
  }
}

fn parse_lesson(lesson: Str) -> Lesson {
  if lesson.parse_digits(10) is some(number) and u32.of(number) is some(valid) { return valid }
  fail BadRow { message: "the lesson \"{lesson}\" isn't a whole number from 0 to 4294967295" }
}
