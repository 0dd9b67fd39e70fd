// Writes a dictionary file, as FORMAT.md describes it.
part proofs/encoder

import crc
import ./layout {
  Tree, branch_count, child, child_end, pool_index, syllable_index, u32_at, word_count, word_start,
}
import ./syllables { Syllable, max_spelling_size }
import ./words { Entry }

// The file would be too large for its 32-bit offsets.
pub type TooLarge {}

// An entry, with its syllables and characters as indexes into the table and the pool.
type Indexed { path: List<u16>, characters: List<u32>, lesson: u32, position: u32 }
  claim @path.size == @characters.size and @path.size > 0

// A node that's still to be written. It and its descendants hold the words from `start` to `end`,
// and its parent has left room for its offset at `offset_at`.
type Pending { start: Int, end: Int, depth: Int, offset_at: Int? }

pub fn encode(entries: [Entry]) -> List<u8> {
  claim if succeeds { layout.is_file_of(result, entries) }

  var used_syllables = Set<Syllable>(), used_characters = Set<Char>()
  for entry in entries {
    used_syllables.extend(entry.reading)
    used_characters.extend(entry.characters)
  }

  table = used_syllables.keys().sorted_by(each => (each.spelling[..], each.tone.number))
  pool = used_characters.keys().sorted()

  var file = copy layout.magic
  file.push(layout.version)
  checksum_at = file.size
  file.put_le32(0)
  put_table(edit file, table)
  spec with_table = file
  put_pool(edit file, pool)
  prove every index, syllable in table { layout.has_syllable(file, 16 + 7 * index, syllable) } by {
    syllable_is_kept(file, with_table, 16 + 7 * index, syllable)
  }

  spec header = file
  sorted = index_entries(entries, table, pool)
  put_tree(edit file, sorted)
  spec unsealed = file
  file.store_le32(checksum_at, crc.crc32(0, file[checksum_at + 4..]))

  spec tree = Tree { file, table, pool }
  prove file[12..] == unsealed[12..]
  prove layout.is_sealed(file)
  proof header_is_kept(Tree { file: header, table, pool }, tree)
  prove can_index(tree, sorted) and is_kept(file, unsealed, header.size, [])

  // Sealing the file changed none of its tree, so that still holds the words.
  prove lays_out(tree, tree.root(), file.size, sorted, whole(sorted))
  prove every entry: Entry {
    has_entry(tree, sorted, whole(sorted), entry) == entries.has(entry)
  } by {
    words_are_entries(tree, sorted, entries, entry)
  }

  prove tree.is_dictionary_of(entries)
  file
}

fn put_table(edit file: List<u8>, table: [Syllable]) {
  claim (old file).is_prefix_of(file) and file.size == old file.size + 4 + 7 * table.size
  claim u32_at(file, old file.size) == table.size
  claim every index, syllable in table {
    layout.has_syllable(file, old file.size + 4 + 7 * index, syllable)
  }

  file.put_le32(u32(table.size))
  for done, syllable in table {
    invariant (old file).is_prefix_of(file) and file.size == old file.size + 4 + 7 * done
    invariant every index in 0..done {
      layout.has_syllable(file, old file.size + 4 + 7 * index, table[index])
    }

    file.extend(syllable.spelling)
    file.grow_by(max_spelling_size - syllable.spelling.size, 0)
    file.push(syllable.tone.number)
  }
}

fn put_pool(edit file: List<u8>, pool: [Char]) {
  claim (old file).is_prefix_of(file) and file.size == old file.size + 4 + 4 * pool.size
  claim u32_at(file, old file.size) == pool.size
  claim every index, character in pool {
    u32_at(file, old file.size + 4 + 4 * index) == Int(character)
  }

  file.put_le32(u32(pool.size))
  for character in pool { file.put_le32(u32(Int(character))) }
}

// Sorts by path, so that each subtree's words are together, with those of its top node first.
fn index_entries(entries: [Entry], table: [Syllable], pool: [Char]) -> List<Indexed> {
  claim is_in_order(result)
  claim every word in result {
    any entry in entries { is_index_of(word, entry, table, pool) }
  }

  claim every entry in entries {
    any word in result { is_index_of(word, entry, table, pool) }
  }

  var in_table = Map<Syllable, u16>(), in_pool = Map<Char, u32>()
  for index, syllable in table { in_table[syllable] = u16(index) }  // Mandarin has about 2,000.
  for index, character in pool { in_pool[character] = u32(index) }

  prove every syllable, index in in_table { table.get(index) == syllable }
  prove every character, index in in_pool { pool.get(index) == character }
  var indexed = entries.map(entry => Indexed {
    path: entry.reading.map(each => in_table.get(each) else panic("the table has every syllable")),
    characters: entry.characters.map(each => in_pool.get(each) else panic("the pool has them all")),
    lesson: entry.lesson,
    position: entry.position,
  })

  prove every at, word in indexed { is_index_of(word, entries[at], table, pool) }
  indexed.sort_by(word => word.path[..])
  indexed
}

// This keeps its own stack, since the tree is as deep as the longest word.
fn put_tree(edit file: List<u8>, sorted: [Indexed]) {
  proved require is_in_order(sorted)
  claim if succeeds { (old file).is_prefix_of(file) }
  claim if succeeds {
    every tree: Tree {
      if can_index(tree, sorted)
          and tree.file.size == file.size
          and is_kept(tree.file, file, old file.size, []) {
        lays_out(tree, old file.size, file.size, sorted, whole(sorted))
      }
    }
  }

  spec root = file.size
  var stack: List<Pending> = [Pending { start: 0, end: sorted.size, depth: 0, offset_at: none }]
  while stack.pop() is some(node) {
    invariant (old file).is_prefix_of(file)
    invariant every each in stack { has_one_prefix(sorted, each) }
    invariant has_room(stack, root, file.size)
    invariant every tree: Tree {
      if can_index(tree, sorted) and completes(tree, file, root, sorted, stack) {
        lays_out(tree, root, tree.file.size, sorted, whole(sorted))
      }
    }

    spec before = file
    spec rest = stack
    if node.offset_at is some(at) { file.store_le32(at, u32.of(file.size) else fail TooLarge {}) }
    spec linked = file
    prove is_linked(linked, before, node)
    children = put_node(edit file, sorted, node)
    stack.extend(children.reversed())
    proof children_are_ready(sorted, node, children)
    proof children_have_room(rest, node, children, root, before.size, file.size)
    prove every tree: Tree {
      if can_index(tree, sorted) and completes(tree, file, root, sorted, stack) {
        completes(tree, before, root, sorted, rest + [node])
      }
    } by {
      completes_earlier(tree, before, linked, file, root, sorted, rest, node, children)
    }
  }
}

// Returns the node's children, whose offsets aren't known yet.
fn put_node(edit file: List<u8>, sorted: [Indexed], node: Pending) -> List<Pending> {
  proved require is_in_order(sorted), has_one_prefix(sorted, node)
  claim if succeeds { (old file).is_prefix_of(file) }
  claim if succeeds { is_split(sorted, node, result) }
  claim if succeeds { has_node(file, old file.size, sorted, node, result) }
  claim if succeeds {
    file.size == word_start(file, old file.size, node.depth, word_count(file, old file.size))
  }

  claim if succeeds { has_slots(result, old file.size) }

  spec node_at = file.size
  below = sorted[node.start..node.end]
  prove every j in 0..below.size {
    every i in 0..j {
      if below[j].path.size == node.depth { below[i].path.size == node.depth }
    }
  }

  own = below[..below.partition_point(word => word.path.size == node.depth)]
  prove every word in own { word.path.size == node.depth }
  branches = below[own.size..].chunks_by(word => word.path[node.depth])
  file.put_le16(u16(branches.size))
  file.put_le32(u32.of(own.size) else fail TooLarge {})

  var children = List<Pending>(), start = node.start + own.size
  for index, branch in branches {
    invariant (old file).is_prefix_of(file) and file.size == node_at + 6 + 6 * index
    invariant branch_count(file, node_at) == branches.size and word_count(file, node_at) == own.size
    invariant children.size == index and node.start + own.size <= start <= node.end
    invariant sorted[start..node.end] == branches[index..].flat_map(run => run)
    invariant start == if index == 0 { node.start + own.size } else { children[index - 1].end }
    invariant every at, each in children {
      each.offset_at == node_at + 8 + 6 * at
        and each.start == (if at == 0 { node.start + own.size } else { children[at - 1].end })
        and is_child(sorted, node, each)
        and syllable_index(file, node_at, at) == sorted[each.start].path[node.depth]
    }

    prove branches[index..].flat_map(run => run)
      == branch + branches[index + 1..].flat_map(run => run)
    prove sorted[start..start + branch.size] == branch
    file.put_le16(branch[0].path[node.depth])
    end = start + branch.size
    children.push(Pending { start, end, depth: node.depth + 1, offset_at: file.size })
    file.put_le32(0)
    start = end
  }

  spec head = file
  for index, word in own {
    invariant head.is_prefix_of(file) and file.size == head.size + index * (8 + 4 * node.depth)
    invariant every at in 0..index {
      has_word(file, head.size + at * (8 + 4 * node.depth), own[at])
    }

    put_word(edit file, word)
  }

  children
}

fn put_word(edit file: List<u8>, word: Indexed) {
  claim (old file).is_prefix_of(file) and file.size == old file.size + 8 + 4 * word.characters.size
  claim has_word(file, old file.size, word)

  file.put_le32(word.lesson)
  file.put_le32(word.position)
  for index in word.characters { file.put_le32(index) }
}
