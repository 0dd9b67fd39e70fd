// Writes a dictionary file, as FORMAT.md describes it.
import crc
import ./layout
import ./syllables { Syllable, max_spelling_size }
import ./words { Entry }

// The file would be too large for its 32-bit offsets.
pub type TooLarge {}

// An entry, with its syllables and characters as indexes into the table and the pool.
type Indexed { path: List<u16>, characters: List<u32>, lesson: u32, position: u32 }

// A node that's still to be written. It and its descendants hold the words from `start` to `end`,
// and its parent has left room for its offset at `offset_at`.
type Pending { start: Int, end: Int, depth: Int, offset_at: Int? }

pub fn encode(entries: [Entry]) -> List<u8> {
  var used_syllables = Set<Syllable>(), used_characters = Set<Char>()
  for entry in entries {
    used_syllables.extend(entry.reading)
    used_characters.extend(entry.characters)
  }

  table = used_syllables.keys().sorted_by(each => (each.spelling[..], each.tone.number))
  pool = used_characters.keys().sorted()

  var file = copy layout.magic
  file.push(layout.version)
  checksum_at = file.size
  file.put_le32(0)
  put_table(edit file, table)
  put_pool(edit file, pool)
  put_tree(edit file, index_entries(entries, table, pool))
  file.store_le32(checksum_at, crc.crc32(0, file[checksum_at + 4..]))
  file
}

fn put_table(edit file: List<u8>, table: [Syllable]) {
  file.put_le32(u32(table.size))
  for syllable in table {
    file.extend(syllable.spelling)
    file.grow_by(max_spelling_size - syllable.spelling.size, 0)
    file.push(syllable.tone.number)
  }
}

fn put_pool(edit file: List<u8>, pool: [Char]) {
  file.put_le32(u32(pool.size))
  for character in pool { file.put_le32(u32(Int(character))) }
}

// Sorts by path, so that each subtree's words are together, with those of its top node first.
fn index_entries(entries: [Entry], table: [Syllable], pool: [Char]) -> List<Indexed> {
  var in_table = Map<Syllable, u16>(), in_pool = Map<Char, u32>()
  for index, syllable in table { in_table[syllable] = u16(index) }  // Mandarin has about 2,000.
  for index, character in pool { in_pool[character] = u32(index) }

  var indexed = entries.map(entry => Indexed {
    path: entry.reading.map(each => in_table.get(each) else panic("the table has every syllable")),
    characters: entry.characters.map(each => in_pool.get(each) else panic("the pool has them all")),
    lesson: entry.lesson,
    position: entry.position,
  })

  indexed.sort_by(word => word.path[..])
  indexed
}

// This keeps its own stack, since the tree is as deep as the longest word.
fn put_tree(edit file: List<u8>, sorted: [Indexed]) {
  var stack: List<Pending> = [Pending { start: 0, end: sorted.size, depth: 0, offset_at: none }]
  while stack.pop() is some(node) {
    if node.offset_at is some(at) { file.store_le32(at, u32.of(file.size) else fail TooLarge {}) }
    children = put_node(edit file, sorted, node)
    stack.extend(children.reversed())
  }
}

// Returns the node's children, whose offsets aren't known yet.
fn put_node(edit file: List<u8>, sorted: [Indexed], node: Pending) -> List<Pending> {
  below = sorted[node.start..node.end]
  own = below[..below.partition_point(word => word.path.size == node.depth)]
  branches = below[own.size..].chunks_by(word => word.path[node.depth])
  file.put_le16(u16(branches.size))
  file.put_le32(u32.of(own.size) else fail TooLarge {})

  var children = List<Pending>(), start = node.start + own.size
  for branch in branches {
    file.put_le16(branch[0].path[node.depth])
    end = start + branch.size
    children.push(Pending { start, end, depth: node.depth + 1, offset_at: file.size })
    file.put_le32(0)
    start = end
  }

  for word in own {
    file.put_le32(word.lesson)
    file.put_le32(word.position)
    for index in word.characters { file.put_le32(index) }
  }

  children
}
