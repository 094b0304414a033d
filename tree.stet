// A read-only search tree in one flat list, which finds a key's rank: how many of its keys are
// smaller.
//
// The nodes are stored level by level from the root, so node n's children are 9n + 1 to 9n + 9. A
// node's eight keys separate its nine children, so the number of them that are smaller is the child
// to descend to. The children of the last level aren't stored. They're the ranks, in order.
part proofs/tree

// Eight Ints fill one cache line, which is one AVX-512 vector or two of AVX2's.
const node_width = 8
const fanout = node_width + 1

// Fills the places that have no key. Nothing is larger, so it never counts as smaller, and a search
// never descends past the last real key. A real key may have this value too.
const padding = Int.max_value()

// A search takes this many steps with no loop and no test of an index.
const min_levels = 2

type Node = [Int; node_width]

// The levels are complete, so that the arithmetic holds, but the last may stop after the last key.
// `first_rank` is the number of the child that stands for rank 0.
pub type SearchTree {
  nodes: List<Node>,
  levels: Size,
  first_rank: Size,
  // The keys that it was built from, for claims to name. A build doesn't store them.
  pub readonly keys: ProofOnly<List<Int>>,
} where nodes.size > fanout
  claim is_ascending(@keys)
  claim has_shape(@keys.size, @levels, @first_rank, @nodes.size)
  claim has_keys(@nodes, @keys, @levels)

pub spec fn is_ascending(keys: [Int]) -> Bool {
  every j in 0..keys.size {
    every i in 0..j { keys[i] <= keys[j] }
  }
}

// The number of keys that come before the first one that isn't smaller than `key`.
pub spec fn rank_of(key: Int, keys: [Int]) -> Int {
  opaque

  claim 0 <= result <= keys.size
  claim every i in 0..result { keys[i] < key }
  claim result == keys.size or key <= keys[result]

  keys.find_where(each => key <= each) else keys.size
}

pub fn SearchTree.new(keys: [Int]) -> SearchTree {
  proved require is_ascending(keys)
  claim result.keys == keys
  claim never panics
  claim terminates

  var levels: Size = min_levels, ranks_per_node = fanout.pow(min_levels)
  while ranks_per_node <= keys.size {
    invariant min_levels <= levels <= ranks_per_node and ranks_per_node == fanout_to(levels)
    invariant levels == min_levels or fanout_to(levels - 1) <= keys.size
    decreases max(keys.size + 1 - ranks_per_node, 0)

    ranks_per_node *= fanout
    levels += 1
  }

  // A search for a key above them all ends just past the last, so that rank needs a node too.
  last_level_size = max(keys.size / fanout + 1, fanout)
  first_rank = (ranks_per_node - 1) / node_width

  var nodes = List<Node>(), level_size = 1
  nodes.reserve_exact(first_rank / fanout + last_level_size)
  for level in 0..levels {
    invariant level_size == fanout_to(level) and ranks_per_node == fanout_to(levels - level)
    invariant nodes.size
      == if level < levels { level_start(level) } else { level_start(levels - 1) + last_level_size }
    invariant has_keys(nodes, keys, levels)

    proof powers_multiply(level, levels - level)
    proof powers_grow(level, levels - 1)
    proof powers_grow(min(level, levels - 2), levels - 2)
    for at in 0..min(level_size, last_level_size) {
      invariant nodes.size == level_start(level) + at
      invariant has_keys(nodes, keys, levels)

      proof is_in_level(nodes.size, level)
      nodes.push(node_of(keys, at * ranks_per_node, ranks_per_node / fanout))
    }

    level_size *= fanout
    ranks_per_node /= fanout
  }

  SearchTree { nodes, levels, first_rank, keys: proof_only(keys) }
}

// Returns a node with the last key of each run of `run_size` keys, from `start` on.
fn node_of(keys: [Int], start: Int, run_size: Int) -> Node {
  claim is_node_of(result, keys, start, run_size)

  var node = [padding; node_width]
  for k in 0..node_width {
    if keys.get(start + (k + 1) * run_size - 1) is some(key) { node[k] = key }
  }

  node
}

// Returns the number of keys that are smaller than `key`. Call it from a `simd fn`.
pub inline fn SearchTree.rank(self, key: Int) -> Int {
  claim result == rank_of(key, @keys)
  claim never panics
  claim terminates

  var at = @grandchild_toward(key)
  spec var level = min_levels
  while at < @nodes.size {
    invariant @is_on_path(at, level, key)
    decreases @levels - level

    at = @child_toward(at, key)
    spec level += 1
  }

  at - @first_rank
}

// Works out each key's rank. The searches descend together, a level at a time, so that their waits
// for memory overlap. Call it from a `simd fn`.
pub inline fn SearchTree.rank_each(self, keys: [Int], edit ranks: [Int]) {
  require ranks.size == keys.size
  claim every i, key in keys { ranks[i] == rank_of(key, @keys) }
  claim never panics

  if @levels == min_levels {
    for i, key in keys { ranks[i] = @grandchild_toward(key) - @first_rank }
    return
  }

  for i, key in keys { ranks[i] = @grandchild_toward(key) }
  for level in min_levels..@levels - 1 {
    invariant every i, key in keys { @is_on_path(ranks[i], level, key) }

    for i, key in keys {
      invariant every j in i..keys.size { @is_on_path(ranks[j], level, keys[j]) }

      ranks[i] = @child_toward(ranks[i], key)
    }
  }

  for i, key in keys {
    invariant every j in i..keys.size { @is_on_path(ranks[j], @levels - 1, keys[j]) }

    ranks[i] = @child_toward(ranks[i], key) - @first_rank
  }
}

// Returns the key that has this many keys before it.
pub fn SearchTree.key(self, rank: Int) -> Int {
  proved require 0 <= rank < @keys.size
  claim result == @keys[rank]
  claim never panics
  claim terminates

  // A rank's key is in the lowest node in which it isn't under the last child.
  var at = @first_rank + rank
  spec var level = @levels
  while at % fanout == 0 {
    invariant @ends_with_rank(at, level, rank)
    decreases level

    proof parent_ends_with_rank(self, at, level, rank)
    at = at / fanout - 1
    spec level -= 1
  }

  proof parent_has_key(self, at, level, rank)
  @nodes[at / fanout][at % fanout - 1]
}

inline fn SearchTree.grandchild_toward(self, key: Int) -> Int {
  claim @is_on_path(result, min_levels, key)
  claim never panics

  @child_toward(@child_toward(0, key), key)
}

inline fn SearchTree.child_toward(self, at: Int, key: Int) -> Int {
  claim every level: Int {
    if @is_on_path(at, level, key) { @is_on_path(result, level + 1, key) }
  }

  prove every level: Int {
    if @is_on_path(at, level, key) and 0 <= at < @nodes.size {
      @is_on_path(at * fanout + 1 + smaller_count(@nodes[at], key), level + 1, key)
    }
  } by {
    child_is_on_path(self, at, level, key)
  }

  at * fanout + 1 + count_smaller(@nodes[at], key)
}

// In a `simd fn`, this is a vector comparison of the whole node, and a count of its mask's bits.
inline fn count_smaller(node: Node, key: Int) -> Int {
  claim result == smaller_count(node, key)

  var smaller: u32 = 0
  for k in 0..node_width {
    smaller |= if node[k] < key { u32(1) << k } else { 0 }
  }

  Int(smaller.count_ones())
}
