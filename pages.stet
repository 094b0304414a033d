// The lower three levels of a large search tree, which have 32-bit keys and so twice as many to a
// cache line. They give each address the 16-bit label of the stretch that it's in.
//
// The line of addresses is divided into blocks of 2^32. A page is a subtree whose keys are all in
// one block, so within it the low 32 bits of two addresses compare just as the addresses do. A page
// has a root, 17 branches and 289 leaves, and a leaf has the labels of 11 stretches. Page n's
// branches are 17n to 17n + 16, and so are branch n's leaves.
part proofs/cells

pub type Label = u16

// Sixteen keys fill one cache line, which is one AVX-512 vector or two of AVX2's.
const node_width = 16
const fanout = node_width + 1
type Node = [i32; node_width]

// A leaf is ten keys and then eleven labels, so that one cache line gives the answer. It's bytes
// and not a record, because only a whole line of keys compiles to one comparison.
const leaf_width = 10
const labels_at = 4 * leaf_width
type Leaf = [u8; 4 * node_width]

// The last key of a block. It never counts as smaller, so it also fills the places that have no
// key.
const padding = i32.max_value()

const empty_node: Node = [padding; node_width]
const empty_leaf: Leaf = leaf_of_padding()

fn leaf_of_padding() -> Leaf {
  var leaf = [u8(0); 4 * node_width]
  for k in 0..leaf_width { leaf.store_le32(4 * k, u32(padding)) }
  leaf
}

// A block runs from the smallest signed key to the largest, since AVX2 only compares signed
// numbers.
fn block_of(address: Int) -> Int { ((address >> 31) + 1) >> 1 }

fn last_in_block(block: Int) -> Int { block * (1 << 32) + Int(padding) }

pub type Pages { roots: List<Node>, branches: List<Node>, leaves: List<Leaf> }
  where branches.size == roots.size * fanout and leaves.size == branches.size * fanout
  claim @cells().is_in_order()

pub spec fn Pages.count(self) -> Int { @roots.size }

// The label that a plain search of this page, from its first stretch on, would find.
pub spec fn Pages.label_at(self, page: Int, address: Int) -> Label {
  @cells().label(@cells().find(page, address))
}

// Whether that search ends in this leaf.
pub spec fn Pages.is_leaf_for(self, leaf: Int, page: Int, address: Int) -> Bool {
  0 <= page < @count() and leaf == @cells().find(page, address) / leaf_size
}

// Returns the label of an address that's in this page. Call it from a `simd fn`.
pub inline fn Pages.label_for(self, page: Int, address: Int) -> Label {
  proved require 0 <= page < @count()
  claim result == @label_at(page, address)
  claim never panics

  @label_in(@leaf_for(page, address), address)
}

// Returns the index of the leaf for an address that's in this page. Call it from a `simd fn`.
pub inline fn Pages.leaf_for(self, page: Int, address: Int) -> Int {
  proved require 0 <= page < @count()
  claim @is_leaf_for(result, page, address)
  claim never panics

  key = i32.wrap(address)
  proof nodes_lead_to_cell(@cells(), page, address)
  branch = page * fanout + count_smaller(@roots[page], key)
  branch * fanout + count_smaller(@branches[branch], key)
}

// Returns the label of an address that's in this leaf. Call it from a `simd fn`.
pub inline fn Pages.label_in(self, leaf_index: Int, address: Int) -> Label {
  spec page = leaf_index / leaves_per_page

  proved require @is_leaf_for(leaf_index, page, address)
  claim result == @label_at(page, address)
  claim never panics

  proof nodes_lead_to_cell(@cells(), page, address)
  leaf = @leaves[leaf_index]
  leaf.load_le16(labels_at + 2 * count_smaller_in_leaf(leaf, i32.wrap(address)))
}

inline fn count_smaller_in_leaf(leaf: Leaf, key: i32) -> Int {
  claim every count in 0..=leaf_width {
    if splits_leaf(count, leaf, key) { result == count }
  }

  smaller = mask_smaller(k => i32.wrap(leaf.load_le32(4 * k)), key)

  // The labels were compared too, so their bits are dropped.
  Int((smaller & ((1 << leaf_width) - 1)).count_ones())
}

inline fn count_smaller(node: Node, key: i32) -> Int {
  claim every count in 0..=node_width {
    if splits_node(count, node, key) { result == count }
  }

  Int(mask_smaller(k => node[k], key).count_ones())
}

// In a `simd fn`, this is a vector comparison of a whole node. Bit k is set if key k is smaller.
inline fn mask_smaller(key_at: fn(Int) -> i32, key: i32) -> u32 {
  var smaller: u32 = 0
  for k in 0..node_width {
    smaller |= if key_at(k) < key { u32(1) << k } else { 0 }
  }

  smaller
}

// The stretches need more pages or labels than there are.
pub data NoRoom {}

// Fills pages with stretches, from the lowest address up to the highest.
pub type PageWriter {
  max_pages: Size,
  roots: List<Node> = [],
  branches: List<Node> = [],
  leaves: List<Leaf> = [],
  // The last address of each page that's finished.
  page_ends: List<Int> = [],
  // The block of the first address that has no label yet.
  block: Int = block_of(Int.min_value()),
  // Where the next stretch goes, if a page is open.
  leaf: Size = 0,
  slot: Size = 0,
}

pub fn PageWriter.new(max_pages: Size) -> PageWriter {
  var writer = PageWriter { max_pages }
  writer.roots.reserve_exact(max_pages)
  writer.branches.reserve_exact(max_pages * fanout)
  writer.leaves.reserve_exact(max_pages * fanout * fanout)
  writer
}

// Labels the addresses after the last stretch, up to and including `end`.
pub inline fn PageWriter.add(edit self, end: Int, label: Label) fails NoRoom {
  // A stretch that leaves its block is cut there. Alone in a page, it needs no key, so one such
  // page takes in any number of blocks.
  while @block < block_of(end) {
    if not @has_open_page() { @block = block_of(end) - 1 }
    @put(last_in_block(@block), label)
  }

  @put(end, label)
}

// Returns the pages and the last address of each, once a stretch has ended at the highest address.
pub fn PageWriter.finish(take self) -> (Pages, List<Int>) {
  require @page_ends.last() == Int.max_value()

  // The spare room stays. It's never touched, and giving it back would copy the leaves.
  PageWriter { roots, branches, leaves, page_ends, .. } = take self
  (Pages { roots, branches, leaves }, page_ends)
}

fn PageWriter.has_open_page(self) -> Bool { @page_ends.size < @roots.size }

// A stretch's end becomes a key in the lowest node in which it isn't the last child.
inline fn PageWriter.put(edit self, end: Int, label: Label) fails NoRoom {
  if not @has_open_page() { @open_page() }

  key = i32.wrap(end)
  var is_full = false
  @leaves[@leaf].store_le16(labels_at + 2 * @slot, label)
  if @slot < leaf_width {
    @leaves[@leaf].store_le32(4 * @slot, u32.wrap(key))
    @slot += 1
  } else {
    branch = @leaf / fanout
    if @leaf % fanout < node_width {
      @branches[branch][@leaf % fanout] = key
    } else if branch % fanout < node_width {
      @roots[branch / fanout][branch % fanout] = key
    } else {
      is_full = true
    }

    @leaf += 1
    @slot = 0
  }

  ends_block = key == padding
  if ends_block { @block += 1 }
  if is_full or ends_block or end == Int.max_value() { @page_ends.push(end) }
}

fn PageWriter.open_page(edit self) fails NoRoom {
  if @roots.size == @max_pages { fail NoRoom {} }

  @leaf = @leaves.size
  @slot = 0
  @roots.push(empty_node)
  @branches.grow_by(fanout, empty_node)
  @leaves.grow_by(fanout * fanout, empty_leaf)
}
