// Proves that the encoder writes a file which holds just the entries that it was given.
//
// An offset is filled in long after its node is written, so the file isn't a tree until the end.
// The proof speaks of any final file that `completes` what's been written so far, and shows that
// such a file has the whole tree. When the stack is empty, the file completes itself.
part of encoder

// ## Words and their indexes

// Whether the word stands for the entry, leaving aside their first `depth` syllables.
spec fn stands_for(tree: Tree, word: Indexed, depth: Int, entry: Entry) -> Bool {
  word.lesson == entry.lesson
    and word.position == entry.position
    and word.path.size == entry.reading.size
    and 0 <= depth <= word.path.size
    and (every at, index in word.characters { tree.pool.get(index) == entry.characters[at] })
    and every at in depth..word.path.size { tree.table.get(word.path[at]) == entry.reading[at] }
}

spec fn is_index_of(word: Indexed, entry: Entry, table: [Syllable], pool: [Char]) -> Bool {
  stands_for(Tree { file: [], table, pool }, word, 0, entry)
}

spec fn can_index(tree: Tree, sorted: [Indexed]) -> Bool {
  every word in sorted {
    (every index in word.path { index < tree.table.size })
      and every index in word.characters { index < tree.pool.size }
  }
}

spec fn is_in_order(sorted: [Indexed]) -> Bool {
  every j in 0..sorted.size {
    every i in 0..j { sorted[i].path <= sorted[j].path }
  }
}

spec fn whole(sorted: [Indexed]) -> Pending {
  require sorted.size <= 1 << 48

  Pending { start: 0, end: sorted.size, depth: 0, offset_at: none }
}

spec fn has_entry(tree: Tree, sorted: [Indexed], node: Pending, entry: Entry) -> Bool {
  any at in max(node.start, 0)..min(node.end, sorted.size) {
    stands_for(tree, sorted[at], node.depth, entry)
  }
}

proof fn words_are_entries(tree: Tree, sorted: [Indexed], entries: [Entry], entry: Entry) {
  require sorted.size <= 1 << 48
  require every word in sorted {
    any each in entries { is_index_of(word, each, tree.table, tree.pool) }
  }

  require every each in entries {
    any word in sorted { is_index_of(word, each, tree.table, tree.pool) }
  }

  claim has_entry(tree, sorted, whole(sorted), entry) == entries.has(entry)
}

// ## The table and the pool

proof fn syllable_is_kept(final: [u8], file: [u8], start: Int, syllable: Syllable) {
  require layout.has_syllable(file, start, syllable),
    0 <= start,
    start + 7 <= file.size <= final.size
  require every at in start..start + 7 { final[at] == file[at] }
  claim layout.has_syllable(final, start, syllable)
}

proof fn header_is_kept(header: Tree, tree: Tree) {
  require header.has_table_and_pool(), header.table == tree.table, header.pool == tree.pool
  require header.file.size <= tree.file.size,
    every at in 12..header.file.size { tree.file[at] == header.file[at] }
  claim tree.has_table_and_pool()
}

// ## One node

// Whether the node's words all have the same path as far as its depth.
spec fn has_one_prefix(sorted: [Indexed], node: Pending) -> Bool {
  0 <= node.start <= node.end <= sorted.size
    and node.depth >= 0
    and (every at in node.start..node.end { sorted[at].path.size >= node.depth })
    and every at in node.start..node.end {
      sorted[at].path[..node.depth] == sorted[node.start].path[..node.depth]
    }
}

spec fn is_child(sorted: [Indexed], node: Pending, each: Pending) -> Bool {
  0 <= node.start <= each.start < each.end <= node.end <= sorted.size
    and node.depth >= 0
    and each.depth == node.depth + 1
    and (every at in each.start..each.end { sorted[at].path.size > node.depth })
    and every at in each.start..each.end {
      sorted[at].path[node.depth] == sorted[each.start].path[node.depth]
    }
}

// Where the words of the child with this index begin, or for the one after the last, where they
// end.
spec fn boundary(node: Pending, children: [Pending], index: Int) -> Int {
  if 0 <= index < children.size { children[index].start } else { node.end }
}

// Whether the node's own words come first, and its children share out the rest.
spec fn is_split(sorted: [Indexed], node: Pending, children: [Pending]) -> Bool {
  0 <= node.start <= boundary(node, children, 0) <= node.end <= sorted.size
    and node.depth >= 0
    and (every at in node.start..boundary(node, children, 0) { sorted[at].path.size == node.depth })
    and every index, each in children {
      is_child(sorted, node, each) and each.end == boundary(node, children, index + 1)
    }
}

proof fn children_are_ready(sorted: [Indexed], node: Pending, children: [Pending]) {
  require has_one_prefix(sorted, node), is_split(sorted, node, children)
  claim every each in children { has_one_prefix(sorted, each) }
}

// Whether the node is written at `at`, apart from its children's offsets.
spec fn has_node(
  file: [u8],
  at: Int,
  sorted: [Indexed],
  node: Pending,
  children: [Pending],
) -> Bool {
  is_split(sorted, node, children)
    and branch_count(file, at) == children.size
    and word_count(file, at) == boundary(node, children, 0) - node.start
    and (every index, each in children {
      syllable_index(file, at, index) == sorted[each.start].path[node.depth]
    })
    and every index in 0..word_count(file, at) {
      has_word(file, word_start(file, at, node.depth, index), sorted[node.start + index])
    }
}

spec fn has_word(file: [u8], start: Int, word: Indexed) -> Bool {
  u32_at(file, start) == word.lesson
    and u32_at(file, start + 4) == word.position
    and every at, index in word.characters { pool_index(file, start, at) == index }
}

spec fn has_slots(children: [Pending], node_at: Int) -> Bool {
  every index, each in children { each.offset_at is some(at) and at == node_at + 8 + 6 * index }
}

// Whether a byte of a node, counted from its start, is part of a child's offset.
spec fn is_in_offset(byte: Int, branches: Int) -> Bool {
  6 <= byte < 6 + 6 * branches and byte % 6 >= 2
}

// Filling in its children's offsets changes nothing else in a node.
proof fn node_is_kept(
  final: [u8],
  file: [u8],
  at: Int,
  sorted: [Indexed],
  node: Pending,
  children: [Pending],
) {
  require has_node(file, at, sorted, node, children), 0 <= at <= file.size <= final.size
  require file.size == word_start(file, at, node.depth, word_count(file, at))
  require every byte in at..file.size {
    final[byte] == file[byte] or is_in_offset(byte - at, children.size)
  }

  claim has_node(final, at, sorted, node, children)

  prove every byte in at + 6 + 6 * children.size..file.size { final[byte] == file[byte] }
  prove every index in 0..word_count(file, at) {
    has_word(final, word_start(file, at, node.depth, index), sorted[node.start + index])
  }
}

// ## A subtree

// Whether this stretch of the file is a sound subtree that holds just the node's words.
spec fn lays_out(tree: Tree, at: Int, end: Int, sorted: [Indexed], node: Pending) -> Bool {
  tree.is_sound(at, end, node.depth) and every entry: Entry {
    tree.holds(at, node.depth, entry) == has_entry(tree, sorted, node, entry)
  }
}

spec fn has_children(
  tree: Tree,
  at: Int,
  end: Int,
  sorted: [Indexed],
  children: [Pending],
) -> Bool {
  every index, each in children {
    lays_out(tree, child(tree.file, at, index), child_end(tree.file, at, end, index), sorted, each)
  }
}

// A node whose children's subtrees are sound, and follow one another, has a sound subtree.
proof fn node_is_sound(
  tree: Tree,
  at: Int,
  end: Int,
  sorted: [Indexed],
  node: Pending,
  children: [Pending],
) {
  require can_index(tree, sorted), has_node(tree.file, at, sorted, node, children), at >= 0
  require has_children(tree, at, end, sorted, children)
  require word_start(tree.file, at, node.depth, word_count(tree.file, at))
    == child_end(tree.file, at, end, -1)
  require child_end(tree.file, at, end, -1) <= tree.file.size
  claim tree.is_sound(at, end, node.depth)

  file = tree.file
  prove every index in 0..children.size {
    tree.is_sound(child(file, at, index), child_end(file, at, end, index), node.depth + 1)
  }

  prove every index in 0..children.size {
    child(file, at, index) < child_end(file, at, end, index) <= file.size
  }

  prove at < child_end(file, at, end, -1)
  prove every index in 0..children.size { at < child(file, at, index) }
  prove every back in 0..children.size + 1 {
    child_end(file, at, end, children.size - 1 - back) <= end
  }

  prove every index in -1..children.size { child_end(file, at, end, index) <= end }
  prove end <= file.size
  prove every word in 0..word_count(file, at) {
    tree.is_sound_word(word_start(file, at, node.depth, word), node.depth)
  }

  prove tree.is_sound_node(at, end, node.depth)
}

// A node holds its own words and its children's.
proof fn node_holds(
  tree: Tree,
  at: Int,
  end: Int,
  sorted: [Indexed],
  node: Pending,
  children: [Pending],
  entry: Entry,
) {
  require has_node(tree.file, at, sorted, node, children),
    has_children(tree, at, end, sorted, children)
  claim tree.holds(at, node.depth, entry) == has_entry(tree, sorted, node, entry)

  file = tree.file
  depth = node.depth
  own_end = boundary(node, children, 0)
  prove every index in 0..children.size + 1 {
    every word in own_end..boundary(node, children, index) {
      any each in children { each.start <= word < each.end }
    }
  }

  prove every word in own_end..node.end {
    any each in children { each.start <= word < each.end }
  }

  if entry.reading.size < depth {} else if entry.reading.size == depth {
    prove every word in node.start..own_end {
      tree.has_word(word_start(file, at, depth, word - node.start), entry)
        == stands_for(tree, sorted[word], depth, entry)
    }
  } else {
    prove every index, each in children {
      tree.holds(child(file, at, index), depth + 1, entry) == has_entry(tree, sorted, each, entry)
    }

    prove every index, each in children {
      every word in each.start..each.end {
        stands_for(tree, sorted[word], depth, entry)
          == (tree.table.get(syllable_index(file, at, index)) == entry.reading[depth]
            and stands_for(tree, sorted[word], depth + 1, entry))
      }
    }

    prove if tree.holds(at, depth, entry) { has_entry(tree, sorted, node, entry) }
  }
}

// ## A file that is partly written

// Where the node's offset goes. The root's is outside the file.
spec fn slot(node: Pending) -> Int { node.offset_at else -4 }
spec fn is_in_slot(node: Pending, at: Int) -> Bool { slot(node) <= at < slot(node) + 4 }

// Whether each node on the stack has its own four bytes for its offset, unless it's the root.
spec fn has_room(stack: [Pending], root: Int, size: Int) -> Bool {
  root <= size
    and (every each in stack {
      if each.offset_at is some(at) {
        root <= at and at + 4 <= size
      } else {
        root == size and stack.size == 1
      }
    })
    and every j in 0..stack.size {
      every i in 0..j {
        slot(stack[i]) + 4 <= slot(stack[j]) or slot(stack[j]) + 4 <= slot(stack[i])
      }
    }
}

proof fn children_have_room(
  rest: [Pending],
  node: Pending,
  children: [Pending],
  root: Int,
  node_at: Int,
  size: Int,
) {
  require has_room(rest + [node], root, node_at), has_slots(children, node_at)
  require size >= node_at + 6 + 6 * children.size
  claim has_room(rest + children.reversed(), root, size)
}

// Whether `linked` is `before` with the node's offset filled in.
spec fn is_linked(linked: [u8], before: [u8], node: Pending) -> Bool {
  linked.size == before.size
    and (every at in 0..before.size { linked[at] == before[at] or is_in_slot(node, at) })
    and if node.offset_at is some(at) { u32_at(linked, at) == before.size }
}

// Whether the tree that's been written so far is in `final`, apart from the offsets still to come.
spec fn is_kept(final: [u8], file: [u8], root: Int, stack: [Pending]) -> Bool {
  0 <= root <= file.size <= final.size and every at in root..file.size {
    final[at] == file[at] or any each in stack { is_in_slot(each, at) }
  }
}

// Where a node of the stack begins in `final`. Below the first, that's the end of the file.
spec fn start_in(final: [u8], root: Int, stack: [Pending], index: Int) -> Int {
  node = stack.get(index) else return final.size
  if node.offset_at is some(at) { u32_at(final, at) } else { root }
}

// Whether the tree is what's been written so far, followed by the stack's subtrees from the top
// down.
spec fn completes(tree: Tree, file: [u8], root: Int, sorted: [Indexed], stack: [Pending]) -> Bool {
  is_kept(tree.file, file, root, stack)
    and start_in(tree.file, root, stack, stack.size - 1) == file.size
    and every index, node in stack {
      lays_out(
        tree,
        start_in(tree.file, root, stack, index),
        start_in(tree.file, root, stack, index - 1),
        sorted,
        node,
      )
    }
}

// Whatever completes the file after a node was written also completes it from before.
proof fn completes_earlier(
  tree: Tree,
  before: [u8],
  linked: [u8],
  file: [u8],
  root: Int,
  sorted: [Indexed],
  rest: [Pending],
  node: Pending,
  children: [Pending],
) {
  require can_index(tree, sorted), has_room(rest + [node], root, before.size)
  require is_linked(linked, before, node), linked.is_prefix_of(file)
  require has_node(file, before.size, sorted, node, children), has_slots(children, before.size)
  require file.size == word_start(file, before.size, node.depth, word_count(file, before.size))
  require completes(tree, file, root, sorted, rest + children.reversed())
  claim completes(tree, before, root, sorted, rest + [node])

  final = tree.file
  at = before.size
  stack = rest + children.reversed()
  end = start_in(final, root, rest, rest.size - 1)
  prove every each in rest { slot(each) + 4 <= slot(node) or slot(node) + 4 <= slot(each) }
  prove file.size >= at + 6 + 6 * children.size
  prove every index in 0..children.size { stack[stack.size - 1 - index] == children[index] }

  prove is_kept(final, before, root, rest + [node])
  prove if node.offset_at is some(offset) {
    every byte in offset..offset + 4 { final[byte] == linked[byte] }
  }

  prove start_in(final, root, rest + [node], rest.size) == at
  node_is_kept(final, file, at, sorted, node, children)

  node_is_sound(tree, at, end, sorted, node, children)
  prove every entry: Entry {
    tree.holds(at, node.depth, entry) == has_entry(tree, sorted, node, entry)
  } by {
    node_holds(tree, at, end, sorted, node, children, entry)
  }

  // The node and its children's subtrees make up the subtree that was still to come before.
  prove lays_out(tree, at, end, sorted, node)
}
