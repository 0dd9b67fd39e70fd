// What the writer and the reader of a dictionary file agree on. FORMAT.md describes the file.
import crc
import ./syllables { Syllable }
import ./words { Entry }

pub const magic: [u8] = [0x89, 'P', 'I', 'N', 'Y', 'I', 'N']
pub const version: u8 = 1

// What a file means, for the claims. This follows FORMAT.md, and shares no code with either side.

spec fn byte_at(file: [u8], at: Int) -> Int {
  if 0 <= at < file.size { Int(file[at]) } else { 0 }
}

pub spec fn u16_at(file: [u8], at: Int) -> Int { byte_at(file, at) + 0x100 * byte_at(file, at + 1) }
pub spec fn u32_at(file: [u8], at: Int) -> Int { u16_at(file, at) + 0x10000 * u16_at(file, at + 2) }

// A file, with the table and the pool that its nodes refer to. A node is named by its offset.
pub spec data Tree { file: List<u8>, table: List<Syllable>, pool: List<Char> }

pub spec fn Tree.pool_start(self) -> Int { 16 + 7 * @table.size }
pub spec fn Tree.root(self) -> Int { @pool_start() + 4 + 4 * @pool.size }

// Whether the file begins as a dictionary of this version does, and has the right checksum.
pub spec fn is_sealed(file: [u8]) -> Bool {
  file.size >= 12
    and file[..8] == magic + [version]
    and u32_at(file, 8) == crc.crc32_of(0, file[12..])
}

pub spec fn Tree.has_table_and_pool(self) -> Bool {
  @root() <= @file.size
    and u32_at(@file, 12) == @table.size
    and (every index, syllable in @table { has_syllable(@file, 16 + 7 * index, syllable) })
    and u32_at(@file, @pool_start()) == @pool.size
    and every index, character in @pool {
      u32_at(@file, @pool_start() + 4 + 4 * index) == Int(character)
    }
}

pub spec fn has_syllable(file: [u8], start: Int, syllable: Syllable) -> Bool {
  byte_at(file, start + 6) == syllable.tone.number
    and every at in 0..6 { byte_at(file, start + at) == byte_at(syllable.spelling, at) }
}

pub spec fn branch_count(file: [u8], node: Int) -> Int { u16_at(file, node) }
pub spec fn word_count(file: [u8], node: Int) -> Int { u32_at(file, node + 2) }

pub spec fn syllable_index(file: [u8], node: Int, branch: Int) -> Int {
  u16_at(file, node + 6 + 6 * branch)
}

pub spec fn child(file: [u8], node: Int, branch: Int) -> Int { u32_at(file, node + 8 + 6 * branch) }

// Where a child's subtree ends, if the node's ends at `end`.
pub spec fn child_end(file: [u8], node: Int, end: Int, branch: Int) -> Int {
  if branch + 1 < branch_count(file, node) { child(file, node, branch + 1) } else { end }
}

pub spec fn word_start(file: [u8], node: Int, depth: Int, word: Int) -> Int {
  node + 6 + 6 * branch_count(file, node) + word * (8 + 4 * depth)
}

pub spec fn pool_index(file: [u8], start: Int, character: Int) -> Int {
  u32_at(file, start + 8 + 4 * character)
}

// Whether the word at `start` has the entry's lesson, position and characters.
pub spec fn Tree.has_word(self, start: Int, entry: Entry) -> Bool {
  u32_at(@file, start) == entry.lesson
    and u32_at(@file, start + 4) == entry.position
    and every at, character in entry.characters {
      @pool.get(pool_index(@file, start, at)) == character
    }
}

// Whether the entry's syllables after the first `depth` lead from this node to its word.
pub spec fn Tree.holds(self, node: Int, depth: Int, entry: Entry) -> Bool {
  decreases entry.reading.size - depth

  if not (0 <= depth <= entry.reading.size) { return false }
  if depth == entry.reading.size {
    return any word in 0..word_count(@file, node) {
      @has_word(word_start(@file, node, depth, word), entry)
    }
  }

  any branch in 0..branch_count(@file, node) {
    @table.get(syllable_index(@file, node, branch)) == entry.reading[depth]
      and @holds(child(@file, node, branch), depth + 1, entry)
  }
}

// Whether a node and its descendants fill just this stretch of the file, and keep to the format.
pub spec fn Tree.is_sound(self, node: Int, end: Int, depth: Int) -> Bool {
  decreases end - node

  @is_sound_node(node, end, depth) and every branch in 0..branch_count(@file, node) {
    @is_sound(child(@file, node, branch), child_end(@file, node, end, branch), depth + 1)
  }
}

pub spec fn Tree.is_sound_node(self, node: Int, end: Int, depth: Int) -> Bool {
  words_end = word_start(@file, node, depth, word_count(@file, node))
  0 <= node < words_end <= end <= @file.size
    and words_end == child_end(@file, node, end, -1)
    and (depth > 0 or word_count(@file, node) == 0)
    and (every word in 0..word_count(@file, node) {
      @is_sound_word(word_start(@file, node, depth, word), depth)
    })
    and every branch in 0..branch_count(@file, node) {
      syllable_index(@file, node, branch) < @table.size
        and node < child(@file, node, branch) < child_end(@file, node, end, branch) <= end
    }
}

pub spec fn Tree.is_sound_word(self, start: Int, depth: Int) -> Bool {
  every at in 0..depth { pool_index(@file, start, at) < @pool.size }
}

// Whether the file keeps to the format, and holds these entries and no others.
pub spec fn is_file_of(file: [u8], entries: [Entry]) -> Bool {
  any tree: Tree { tree.file == file and tree.is_dictionary_of(entries) }
}

pub spec fn Tree.is_dictionary_of(self, entries: [Entry]) -> Bool {
  is_sealed(@file)
    and @has_table_and_pool()
    and @is_sound(@root(), @file.size, 0)
    and every entry: Entry { @holds(@root(), 0, entry) == entries.has(entry) }
}
