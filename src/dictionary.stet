// Reads a dictionary file, as FORMAT.md describes it. The tree is searched where it lies in the
// file.

// Dictionaries are passed around a class, so this can't trust a single byte.
must not panic

import crc
import cursor { Cursor }
import ./layout { Tree, branch_count, child, child_end, syllable_index, word_count, word_start }
import ./letters { Tone }
import ./syllables { Syllable, max_spelling_size }
import ./words { Entry }

pub table Unreadable | message: Str {
  not_dictionary     | "isn't a pinyin dictionary"
  other_version      | "was built by another version of this program: build it again"
  damaged            | "is damaged: build it again"
}

pub type Dictionary { file: [u8], table: List<Syllable>, pool: List<Char>, root: Size }

// The stretch of the file that a node and its descendants fill.
type Subtree { start: Size, end: Size }

type Branch { syllable: Syllable, subtree: Subtree }
type Node { branches: List<Branch>, entries: List<Entry> }

// Decides which branches a search follows.
pub trait Guide {
  type State: Copy + Owned

  // Given the state at a node and a branch's syllable, returns the state at the child, or none to
  // pass it by.
  step(self, state: Self.State, syllable: Syllable) -> Self.State?
}

type EveryBranch {}

EveryBranch is Guide {
  fn step(self, state: Bool, _syllable: Syllable) -> Bool? { state }
}

// A branch that a search has yet to follow, from a node at `depth`.
type Pending<State> { branch: Branch, depth: Size, state: State }

pub fn open(file: [u8]) -> Dictionary {
  claim if succeeds { layout.is_sealed(file) }
  claim every table: List<Syllable>, pool: List<Char> {
    tree = Tree { file, table, pool }
    if layout.is_sealed(file) and tree.has_table_and_pool() { succeeds and result.is_view_of(tree) }
  }

  if not file.starts_with(layout.magic) { fail Unreadable.not_dictionary }
  read_header(file) catch cursor.Error(_) { fail Unreadable.damaged }
}

fn read_header(file: [u8]) -> Dictionary {
  claim if succeeds and file.starts_with(layout.magic) { layout.is_sealed(file) }
  claim every table: List<Syllable>, pool: List<Char> {
    tree = Tree { file, table, pool }
    if layout.is_sealed(file) and tree.has_table_and_pool() { succeeds and result.is_view_of(tree) }
  }

  var input = cursor.new(file)
  _ = input.bytes(layout.magic.size)
  if input.u8() != layout.version { fail Unreadable.other_version }
  checksum = input.le32()
  if checksum != crc.crc32(0, input.rest) { fail Unreadable.damaged }

  var table = List<Syllable>(), pool = List<Char>()
  for index in 0..Int(input.le32()) {
    invariant is_at(file, input, 16 + 7 * index, file.size) and input.position() == 16 + 7 * index
    invariant table.size == index
    invariant every listed: List<Syllable>, pooled: List<Char> {
      if (Tree { file, table: listed, pool: pooled }).has_table_and_pool() {
        table == listed[..index]
      }
    }

    table.push(read_syllable(edit input))
  }

  for index in 0..Int(input.le32()) {
    invariant is_at(file, input, 20 + 7 * table.size + 4 * index, file.size)
      and input.position() == 20 + 7 * table.size + 4 * index
    invariant pool.size == index
    invariant every at, character in pool {
      Int(character) == layout.u32_at(file, 20 + 7 * table.size + 4 * at)
    }

    pool.push(Char.of(input.le32()) else fail Unreadable.damaged)
  }

  Dictionary { file, table, pool, root: input.position() }
}

fn read_syllable(edit input: Cursor) -> Syllable {
  claim if succeeds {
    old input.rest.size >= 7
      and input.rest == (old input.rest)[7..]
      and input.position() == old input.position() + 7
  }

  claim every syllable: Syllable {
    if old input.rest.size >= 7 and layout.has_syllable(old input.rest, 0, syllable) {
      succeeds and result == syllable
    }
  }

  (spelling, _) = input.bytes(max_spelling_size).cut(0)
  tone = Tone.of_number(input.u8()) else fail Unreadable.damaged
  Syllable.of(spelling, tone) else fail Unreadable.damaged
}

pub fn Dictionary.entries(self) -> List<Entry> {
  claim if @is_sound() { succeeds }
  claim if succeeds {
    every entry: Entry { result.has(entry) == @holds(entry) }
  }

  @search(true, EveryBranch {})
}

// Walks down the tree, and returns the entries of each node that it reaches.
pub fn Dictionary.search<G: Guide>(self, start: G.State, guide: G) -> List<Entry> {
  claim terminates
  claim if @is_sound() { succeeds }
  claim if succeeds {
    every entry in result { @holds(entry) }
  }

  claim if succeeds {
    every entry: Entry {
      if @holds(entry) and is_followed(entry.reading, 0, start, guide) { result.has(entry) }
    }
  }

  var found = List<Entry>(), stack = List<Pending<G.State>>(), path = List<Syllable>()
  var subtree = Subtree { start: @root, end: @file.size }, state = start
  loop {
    decreases subtree.size() + stack.sum(pending => pending.branch.subtree.size())
    invariant every pending in stack { pending.depth <= path.size }
    invariant every j in 0..stack.size {
      every i in 0..j { stack[i].depth <= stack[j].depth }
    }

    invariant if @is_sound() {
      @tree().is_sound(subtree.start, subtree.end, path.size)
        and every pending in stack { @is_sound_branch(pending.branch, pending.depth) }
    }

    invariant every entry in found { @holds(entry) }
    invariant every entry: Entry {
      if @is_below(subtree, path, entry) { @holds(entry) }
    }

    invariant every pending in stack {
      every entry: Entry {
        if @is_along(pending.branch, path[..pending.depth], entry) { @holds(entry) }
      }
    }

    invariant every entry: Entry {
      if @holds(entry) and is_followed(entry.reading, 0, start, guide) {
        found.has(entry)
          or (@is_below(subtree, path, entry)
            and is_followed(entry.reading, path.size, state, guide))
          or any pending in stack { @will_reach(pending, path, entry, guide) }
      }
    }

    node = @read_node(subtree, path) catch cursor.Error(_) { fail Unreadable.damaged }
    found.extend(node.entries)
    spec waiting = stack
    for at, branch in reverse node.branches {
      invariant waiting.is_prefix_of(stack)
      invariant stack.sum(pending => pending.branch.subtree.size())
        <= waiting.sum(pending => pending.branch.subtree.size())
          + node.branches[at..].sum(each => each.subtree.size())
      invariant every entry: Entry {
        every index in at..node.branches.size {
          if @is_along(node.branches[index], path, entry)
              and is_followed(entry.reading, path.size, state, guide) {
            any pending in stack { @will_reach(pending, path, entry, guide) }
          }
        }
      }

      if guide.step(state, branch.syllable) is some(next) {
        stack.push(Pending { branch, depth: path.size, state: next })
      }
    }

    prove every entry: Entry {
      if @holds(entry) and is_followed(entry.reading, 0, start, guide) {
        found.has(entry) or any pending in stack { @will_reach(pending, path, entry, guide) }
      }
    }

    pending = stack.pop() else return found
    spec earlier = path
    path.truncate(pending.depth)
    path.push(pending.branch.syllable)
    prove every other in stack { path[..other.depth] == earlier[..other.depth] }
    subtree = pending.branch.subtree
    state = pending.state
  }
}

// `path` is the syllables on the way to the node, which are the reading of all its words.
fn Dictionary.read_node(self, subtree: Subtree, path: [Syllable]) -> Node {
  // Its children share less of the file than it has, so no offset leads round in a circle.
  claim if succeeds {
    result.branches.sum(branch => branch.subtree.size()) < subtree.size()
  }

  claim if @tree().is_sound(subtree.start, subtree.end, path.size) {
    succeeds and every branch in result.branches { @is_sound_branch(branch, path.size) }
  }

  claim if succeeds {
    every entry: Entry {
      @is_below(subtree, path, entry)
        == (result.entries.has(entry)
          or any branch in result.branches { @is_along(branch, path, entry) })
    }
  }

  var input = cursor.new(@file.slice(subtree.start, subtree.end) else fail Unreadable.damaged)
  branch_total = input.le16()
  word_total = input.le32()
  if path.is_empty() and word_total > 0 { fail Unreadable.damaged }
  prove branch_total == branch_count(@file, subtree.start)
    and word_total == word_count(@file, subtree.start)

  var branches = List<Branch>()
  for index in 0..Int(branch_total) {
    invariant is_at(@file, input, subtree.start + 6 + 6 * index, subtree.end)
    invariant branches.size == index
    invariant every branch in branches { branch.subtree.start < branch.subtree.end }

    invariant every at, branch in branches {
      @table.get(syllable_index(@file, subtree.start, at)) == branch.syllable
        and branch.subtree.start == child(@file, subtree.start, at)
        and branch.subtree.end
          == if at + 1 < index { child(@file, subtree.start, at + 1) } else { subtree.end }
    }

    syllable = @table.get(input.le16()) else fail Unreadable.damaged
    start = input.le32()
    if edit branches.last() is some(previous) {
      if start <= previous.subtree.start { fail Unreadable.damaged }
      previous.subtree.end = start
    }

    if start >= subtree.end { fail Unreadable.damaged }
    branches.push(Branch { syllable, subtree: Subtree { start, end: subtree.end } })
  }

  var entries = List<Entry>()
  for index in 0..Int(word_total) {
    invariant is_at(@file, input, word_start(@file, subtree.start, path.size, index), subtree.end)
    invariant entries.size == index
    invariant every at, entry in entries {
      entry.reading == path
        and @tree().has_word(word_start(@file, subtree.start, path.size, at), entry)
    }

    entries.push(@read_entry(edit input, path))
  }

  node_end = branches.first()?.subtree.start else subtree.end
  if subtree.start + input.position() != node_end { fail Unreadable.damaged }
  Node { branches, entries }
}

fn Dictionary.read_entry(self, edit input: Cursor, reading: [Syllable]) -> Entry {
  require not reading.is_empty()
  claim every start: Int, end: Int {
    if is_at(@file, old input, start, end)
        and start + 8 + 4 * reading.size <= end
        and @tree().is_sound_word(start, reading.size) {
      succeeds
    }
  }

  claim every start: Int, end: Int {
    if succeeds and is_at(@file, old input, start, end) {
      is_at(@file, input, start + 8 + 4 * reading.size, end)
        and result.reading == reading
        and @tree().has_word(start, result)
    }
  }

  lesson = input.le32()
  position = input.le32()
  characters = reading.map(_ => @pool.get(input.le32()) else fail Unreadable.damaged)
  Entry { characters, reading, lesson, position }
}

// What a dictionary holds, for the claims.

pub spec fn Dictionary.holds(self, entry: Entry) -> Bool { @tree().holds(@root, 0, entry) }

// Whether its tree keeps to the format, so that no search of it fails.
pub spec fn Dictionary.is_sound(self) -> Bool { @tree().is_sound(@root, @file.size, 0) }

pub spec fn Dictionary.is_view_of(self, tree: Tree) -> Bool {
  @tree() == tree and @root == tree.root()
}

// Whether a search that has `state` at `depth` passes by no branch on the way to this reading.
pub spec fn is_followed<G: Guide>(
  reading: [Syllable],
  depth: Int,
  state: G.State,
  guide: G,
) -> Bool {
  decreases reading.size - depth

  syllable = reading.get(depth) else return true
  if guide.step(state, syllable) returns answer {
    answer is some(next) and is_followed(reading, depth + 1, next, guide)
  }
}

spec fn Subtree.size(self) -> Int { max(@end - @start, 0) }

spec fn Dictionary.tree(self) -> Tree { Tree { file: @file, table: @table, pool: @pool } }

spec fn Dictionary.is_below(self, subtree: Subtree, path: [Syllable], entry: Entry) -> Bool {
  path.is_prefix_of(entry.reading) and @tree().holds(subtree.start, path.size, entry)
}

spec fn Dictionary.is_along(self, branch: Branch, path: [Syllable], entry: Entry) -> Bool {
  @is_below(branch.subtree, path + [branch.syllable], entry)
}

spec fn Dictionary.is_sound_branch(self, branch: Branch, depth: Int) -> Bool {
  @tree().is_sound(branch.subtree.start, branch.subtree.end, depth + 1)
}

spec fn Dictionary.will_reach<G: Guide>(
  self,
  pending: Pending<G.State>,
  path: [Syllable],
  entry: Entry,
  guide: G,
) -> Bool {
  pending.depth <= path.size
    and @is_along(pending.branch, path[..pending.depth], entry)
    and is_followed(entry.reading, pending.depth + 1, pending.state, guide)
}

// Whether all that's left to read is this stretch of the file.
spec fn is_at(file: [u8], input: Cursor, start: Int, end: Int) -> Bool {
  0 <= start <= end <= file.size and input.rest == file[start..end]
}
