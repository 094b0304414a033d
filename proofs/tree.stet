// Why a search of the tree ends at its key's rank.
part of tree

// No rank or node's number is above this, which shows that a search's arithmetic fits in an Int.
// It's just a round number with room to spare, since a list has at most 2^48 keys.
const number_limit = 1 << 62

// The number of nodes in a level, counted from the root's 0. It's also the number of ranks under a
// node that has this many levels from itself down.
spec fn fanout_to(level: Int) -> Int {
  claim result >= 1

  if level <= 0 { 1 } else { fanout * fanout_to(level - 1) }
}

// The number of a level's first node.
spec fn level_start(level: Int) -> Int {
  claim result * node_width + 1 == fanout_to(level)

  if level <= 0 { 0 } else { fanout * level_start(level - 1) + 1 }
}

spec fn key_at(keys: [Int], index: Int) -> Int {
  if 0 <= index < keys.size { keys[index] } else { padding }
}

// There are more ranks than keys, and every rank up to the number of keys has a node above it.
spec fn has_shape(key_count: Int, levels: Int, first_rank: Int, node_count: Int) -> Bool {
  levels >= min_levels
    and key_count < fanout_to(levels) <= number_limit
    and first_rank == level_start(levels)
    and level_start(levels - 1) + key_count / fanout < node_count <= first_rank
}

spec fn is_node_of(node: Node, keys: [Int], start: Int, run_size: Int) -> Bool {
  opaque
  every k in 0..node_width { node[k] == key_at(keys, start + (k + 1) * run_size - 1) }
}

spec fn level_of(at: Int) -> Int {
  claim result >= 0

  if at <= 0 { 0 } else { level_of((at - 1) / fanout) + 1 }
}

// The first rank under a node.
spec fn start_of(at: Int, levels: Int) -> Int {
  (at - level_start(level_of(at))) * fanout_to(levels - level_of(at))
}

// Each node has the last key under each of its children, apart from the last child.
spec fn has_keys(nodes: [Node], keys: [Int], levels: Int) -> Bool {
  every at, node in nodes {
    is_node_of(node, keys, start_of(at, levels), fanout_to(levels - level_of(at) - 1))
  }
}

// This is written out, so that the prover needs no induction to reason about it.
spec fn smaller_count(node: Node, key: Int) -> Int {
  Int(node[0] < key)
    + Int(node[1] < key)
    + Int(node[2] < key)
    + Int(node[3] < key)
    + Int(node[4] < key)
    + Int(node[5] < key)
    + Int(node[6] < key)
    + Int(node[7] < key)
}

// The key's rank is one of the `size` from `start` on.
spec fn is_within(keys: [Int], key: Int, start: Int, size: Int) -> Bool {
  0 <= start <= keys.size
    and (start == 0 or keys[start - 1] < key)
    and key <= key_at(keys, start + size - 1)
}

// This node is in this level, and the key's rank is under it.
spec fn SearchTree.is_on_path(self, at: Int, level: Int, key: Int) -> Bool {
  opaque
  0 <= level <= @levels
    and level_start(level) <= at < level_start(level + 1)
    and is_within(
      @keys,
      key,
      (at - level_start(level)) * fanout_to(@levels - level),
      fanout_to(@levels - level),
    )
}

proof fn powers_multiply(a: Int, b: Int) {
  require a >= 0, b >= 0
  claim fanout_to(a) * fanout_to(b) == fanout_to(a + b)

  if a > 0 { powers_multiply(a - 1, b) }
}

proof fn powers_grow(a: Int, b: Int) {
  require a <= b
  claim fanout_to(a) <= fanout_to(b)
}

proof fn is_in_level(at: Int, level: Int) {
  require level >= 0, level_start(level) <= at < level_start(level + 1)
  claim level_of(at) == level

  if level > 0 { is_in_level((at - 1) / fanout, level - 1) }
}

// Counting a node's smaller keys picks the one of its nine runs that has the key's rank.
proof fn node_narrows(node: Node, keys: [Int], key: Int, start: Int, run_size: Int) {
  require is_ascending(keys), run_size >= 1, key <= padding, Int.min_value() <= key
  require every each in keys { each <= padding }
  require is_node_of(node, keys, start, run_size), is_within(keys, key, start, fanout * run_size)
  claim is_within(keys, key, start + smaller_count(node, key) * run_size, run_size)
}

// A search's nodes are all stored until it has passed the last level, where it's at the rank.
proof fn path_ends_at_rank(tree: SearchTree, at: Int, level: Int, key: Int) {
  about tree.is_on_path(at, level, key)

  require tree.is_on_path(at, level, key)

  claim 0 <= level <= tree.levels and 0 <= at <= number_limit
  claim (at < tree.nodes.size) == (level < tree.levels)
  claim if level == tree.levels { at - tree.first_rank == rank_of(key, tree.keys) }
  if level < tree.levels - 1 { powers_grow(level + 1, tree.levels - 1) }
}

proof fn child_is_on_path(tree: SearchTree, at: Int, level: Int, key: Int) {
  require tree.is_on_path(at, level, key), 0 <= at < tree.nodes.size, level < tree.levels
  require Int.min_value() <= key <= padding
  claim tree.is_on_path(at * fanout + 1 + smaller_count(tree.nodes[at], key), level + 1, key)

  is_in_level(at, level)
  node_narrows(
    tree.nodes[at],
    tree.keys,
    key,
    start_of(at, tree.levels),
    fanout_to(tree.levels - level - 1),
  )
}

// This node is in this level, which isn't the root's, and this is the last rank under it.
spec fn SearchTree.ends_with_rank(self, at: Int, level: Int, rank: Int) -> Bool {
  1 <= level <= @levels
    and level_start(level) <= at < level_start(level + 1)
    and (at - level_start(level) + 1) * fanout_to(@levels - level) == rank + 1
}

proof fn parent_ends_with_rank(tree: SearchTree, at: Int, level: Int, rank: Int) {
  require tree.ends_with_rank(at, level, rank), rank < tree.keys.size, at % fanout == 0
  claim tree.ends_with_rank(at / fanout - 1, level - 1, rank)
}

proof fn parent_has_key(tree: SearchTree, at: Int, level: Int, rank: Int) {
  require tree.ends_with_rank(at, level, rank), 0 <= rank < tree.keys.size, at % fanout != 0
  claim 0 <= at and at / fanout < tree.nodes.size
  claim tree.nodes[at / fanout][at % fanout - 1] == tree.keys[rank]

  is_in_level(at / fanout, level - 1)
  if level < tree.levels { powers_grow(level, tree.levels - 1) }
  prove start_of(at / fanout, tree.levels) + (at % fanout) * fanout_to(tree.levels - level)
    == rank + 1
}
