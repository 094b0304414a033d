// A read-only search tree in one flat list, which finds a key's rank: how many of its keys are
// smaller.
//
// The nodes are stored level by level from the root, so node n's children are 9n + 1 to 9n + 9. A
// node's eight keys separate its nine children, so the number of them that are smaller is the child
// to descend to. The children of the last level aren't stored. They're the ranks, in order.

// Eight Ints fill one cache line, which is one AVX-512 vector or two of AVX2's.
const node_width = 8
const fanout = node_width + 1

// Fills the places that have no key. Nothing is larger, so it never counts as smaller, and a search
// never descends past the last real key. A real key may have this value too.
const padding = Int.max_value()

// A search takes this many steps with no loop and no test of an index.
const min_levels = 2

type Node = [Int; node_width]

// The levels are complete, so that the arithmetic holds, but the last may stop after the last key.
// `first_rank` is the number of the child that stands for rank 0.
pub type SearchTree { nodes: List<Node>, levels: Size, first_rank: Size } where nodes.size > fanout

// The keys have to be in ascending order.
pub fn SearchTree.new(keys: [Int]) -> SearchTree {
  var levels: Size = min_levels, ranks_per_node = fanout.pow(min_levels)
  while ranks_per_node <= keys.size {
    ranks_per_node *= fanout
    levels += 1
  }

  // A search for a key above them all ends just past the last, so that rank needs a node too.
  last_level_size = max(keys.size / fanout + 1, fanout)
  first_rank = (ranks_per_node - 1) / node_width

  var nodes = List<Node>(), level_size = 1
  nodes.reserve_exact(first_rank / fanout + last_level_size)
  for _ in 0..levels {
    for at in 0..min(level_size, last_level_size) {
      nodes.push(node_of(keys, at * ranks_per_node, ranks_per_node / fanout))
    }

    level_size *= fanout
    ranks_per_node /= fanout
  }

  SearchTree { nodes, levels, first_rank }
}

// Returns a node with the last key of each run of `run_size` keys, from `start` on.
fn node_of(keys: [Int], start: Int, run_size: Int) -> Node {
  var node = [padding; node_width]
  for k in 0..node_width {
    if keys.get(start + (k + 1) * run_size - 1) is some(key) { node[k] = key }
  }

  node
}

// Returns the number of keys that are smaller than `key`. Call it from a `simd fn`.
pub inline fn SearchTree.rank(self, key: Int) -> Int {
  var at = @grandchild_toward(key)
  while at < @nodes.size { at = @child_toward(at, key) }
  at - @first_rank
}

// Works out each key's rank. The searches descend together, a level at a time, so that their waits
// for memory overlap. Call it from a `simd fn`.
pub inline fn SearchTree.rank_each(self, keys: [Int], edit ranks: [Int]) {
  require ranks.size == keys.size

  if @levels == min_levels {
    for i, key in keys { ranks[i] = @grandchild_toward(key) - @first_rank }
    return
  }

  for i, key in keys { ranks[i] = @grandchild_toward(key) }
  for _ in min_levels..@levels - 1 {
    for i, key in keys { ranks[i] = @child_toward(ranks[i], key) }
  }

  for i, key in keys { ranks[i] = @child_toward(ranks[i], key) - @first_rank }
}

inline fn SearchTree.grandchild_toward(self, key: Int) -> Int {
  @child_toward(@child_toward(0, key), key)
}

inline fn SearchTree.child_toward(self, at: Int, key: Int) -> Int {
  at * fanout + 1 + count_smaller(@nodes[at], key)
}

// In a `simd fn`, this is a vector comparison of the whole node, and a count of its mask's bits.
inline fn count_smaller(node: Node, key: Int) -> Int {
  var smaller: u32 = 0
  for k in 0..node_width {
    smaller |= if node[k] < key { u32(1) << k } else { 0 }
  }

  Int(smaller.count_ones())
}
