// Reads a dictionary file, as FORMAT.md describes it. The tree is searched where it lies in the
// file.

// Dictionaries are passed around a class, so this can't trust a single byte.
must not panic

import crc
import cursor { Cursor }
import ./layout
import ./letters { Tone }
import ./syllables { Syllable, max_spelling_size }
import ./words { Entry }

pub table Unreadable | message: Str {
  not_dictionary     | "isn't a pinyin dictionary"
  other_version      | "was built by another version of this program: build it again"
  damaged            | "is damaged: build it again"
}

pub type Dictionary { file: [u8], table: List<Syllable>, pool: List<Char>, root: Size }

// The stretch of the file that a node and its descendants fill.
type Subtree { start: Size, end: Size }

type Branch { syllable: Syllable, subtree: Subtree }
type Node { branches: List<Branch>, entries: List<Entry> }

// A branch that a search has yet to follow, from a node at `depth`.
type Pending<State> { branch: Branch, depth: Size, state: State }

pub fn open(file: [u8]) -> Dictionary {
  if not file.starts_with(layout.magic) { fail Unreadable.not_dictionary }
  read_header(file) catch cursor.Error(_) { fail Unreadable.damaged }
}

fn read_header(file: [u8]) -> Dictionary {
  var input = cursor.new(file)
  _ = input.bytes(layout.magic.size)
  if input.u8() != layout.version { fail Unreadable.other_version }
  checksum = input.le32()
  if checksum != crc.crc32(0, input.rest) { fail Unreadable.damaged }

  var table = List<Syllable>(), pool = List<Char>()
  for _ in 0..Int(input.le32()) { table.push(read_syllable(edit input)) }
  for _ in 0..Int(input.le32()) {
    pool.push(Char.of(input.le32()) else fail Unreadable.damaged)
  }

  Dictionary { file, table, pool, root: input.position() }
}

fn read_syllable(edit input: Cursor) -> Syllable {
  (spelling, _) = input.bytes(max_spelling_size).cut(0)
  tone = Tone.of_number(input.u8()) else fail Unreadable.damaged
  Syllable.of(spelling, tone) else fail Unreadable.damaged
}

pub fn Dictionary.entries(self) -> List<Entry> { @search(true, (state, _) => state) }

// Walks down the tree, and returns the entries of each node that it reaches. `step` is given the
// state at a node and a branch's syllable. It returns the state at the child, or none to pass it
// by.
pub fn Dictionary.search<State: Copy + Owned>(
  self,
  start: State,
  step: fn(State, Syllable) -> State?,
) -> List<Entry> {
  var found = List<Entry>(), stack = List<Pending<State>>(), path = List<Syllable>()
  var subtree = Subtree { start: @root, end: @file.size }, state = start
  loop {
    node = @read_node(subtree, path) catch cursor.Error(_) { fail Unreadable.damaged }
    found.extend(node.entries)
    for _, branch in reverse node.branches {
      if step(state, branch.syllable) is some(next) {
        stack.push(Pending { branch, depth: path.size, state: next })
      }
    }

    pending = stack.pop() else return found
    path.truncate(pending.depth)
    path.push(pending.branch.syllable)
    subtree = pending.branch.subtree
    state = pending.state
  }
}

// `path` is the syllables on the way to the node, which are the reading of all its words.
fn Dictionary.read_node(self, subtree: Subtree, path: [Syllable]) -> Node {
  var input = cursor.new(@file.slice(subtree.start, subtree.end) else fail Unreadable.damaged)
  branch_count = input.le16()
  word_count = input.le32()
  if path.is_empty() and word_count > 0 { fail Unreadable.damaged }

  var branches = List<Branch>()
  for _ in 0..Int(branch_count) {
    syllable = @table.get(input.le16()) else fail Unreadable.damaged
    start = input.le32()
    if edit branches.last() is some(previous) {
      if start <= previous.subtree.start { fail Unreadable.damaged }
      previous.subtree.end = start
    }

    if start >= subtree.end { fail Unreadable.damaged }
    branches.push(Branch { syllable, subtree: Subtree { start, end: subtree.end } })
  }

  var entries = List<Entry>()
  for _ in 0..Int(word_count) { entries.push(@read_entry(edit input, path)) }

  node_end = branches.first()?.subtree.start else subtree.end
  if subtree.start + input.position() != node_end { fail Unreadable.damaged }
  Node { branches, entries }
}

fn Dictionary.read_entry(self, edit input: Cursor, reading: [Syllable]) -> Entry {
  lesson = input.le32()
  position = input.le32()
  characters = reading.map(_ => @pool.get(input.le32()) else fail Unreadable.damaged)
  Entry { characters, reading, lesson, position }
}
