// A read-only search tree in one flat list, which finds a key's rank: how many of its keys are
// smaller.
//
// The nodes are stored level by level from the root, so node n's children are 9n + 1 to 9n + 9. The
// leaves hold all the keys, in order, and an inner node repeats the last key under each of its
// first eight children. The number of a node's keys that are smaller is thus the child to descend
// to.

// Eight Ints fill one cache line, which is one AVX-512 vector or two of AVX2's.
const node_width = 8
const fanout = node_width + 1

// Fills the places that have no key. Nothing is larger, so it never counts as smaller, and a search
// never descends past the last real key. A real key may have this value too.
const padding = Int.max_value()

// The number of searches that `ranks` runs together. Timing showed 16 to be slower, and 128 no
// faster.
pub const group_size = 32

type Node = [Int; node_width]

// The inner levels are complete, so that the arithmetic holds. The leaves stop after the last key.
pub type SearchTree { nodes: List<Node>, inner_levels: Size, first_leaf: Size }

// The keys have to be in ascending order.
pub fn SearchTree.new(keys: [Int]) -> SearchTree {
  // A search for a key above them all ends just past the last, so that place needs a leaf too.
  leaf_count = keys.size / node_width + 1

  var inner_levels: Size = 0, leaf_capacity = 1
  while leaf_capacity < leaf_count {
    leaf_capacity *= fanout
    inner_levels += 1
  }

  var nodes = List<Node>(), level_size = 1, keys_per_child = leaf_capacity * node_width
  for _ in 0..inner_levels {
    keys_per_child /= fanout
    for at in 0..level_size {
      nodes.push(node_of(keys, at * fanout * keys_per_child, keys_per_child))
    }

    level_size *= fanout
  }

  first_leaf = nodes.size
  for at in 0..leaf_count { nodes.push(node_of(keys, at * node_width, 1)) }
  SearchTree { nodes, inner_levels, first_leaf }
}

// Returns a node with the last key of each run of `run_size` keys, from `start` on.
fn node_of(keys: [Int], start: Int, run_size: Int) -> Node {
  var node = [padding; node_width]
  for k in 0..node_width {
    if keys.get(start + (k + 1) * run_size - 1) is some(key) { node[k] = key }
  }

  node
}

// Returns the number of keys that are smaller than `key`. Call it from a `simd fn`.
pub inline fn SearchTree.rank(self, key: Int) -> Int {
  var at = 0
  while at < @first_leaf { at = @child_toward(at, key) }
  @rank_from_leaf(at, key)
}

// Returns each key's rank. The searches descend together, a level at a time, so that their waits
// for memory overlap. Call it from a `simd fn`.
pub inline fn SearchTree.ranks(self, keys: [Int]) -> [Int; group_size] {
  require keys.size == group_size

  var at = [0; group_size]
  for _ in 0..@inner_levels {
    for i in 0..group_size { at[i] = @child_toward(at[i], keys[i]) }
  }

  for i in 0..group_size { at[i] = @rank_from_leaf(at[i], keys[i]) }
  at
}

inline fn SearchTree.child_toward(self, at: Int, key: Int) -> Int {
  at * fanout + 1 + count_smaller(@nodes[at], key)
}

inline fn SearchTree.rank_from_leaf(self, at: Int, key: Int) -> Int {
  (at - @first_leaf) * node_width + count_smaller(@nodes[at], key)
}

// In a `simd fn`, this is a vector comparison of the whole node, and a count of its mask's bits.
inline fn count_smaller(node: Node, key: Int) -> Int {
  var smaller: u32 = 0
  for k in 0..node_width {
    smaller |= if node[k] < key { u32(1) << k } else { 0 }
  }

  Int(smaller.count_ones())
}
