// The lower three levels of a large search tree, which have 32-bit keys and so twice as many to a
// cache line. They give each address the 16-bit label of the stretch that it's in.
//
// The line of addresses is divided into blocks of 2^32. A page is a subtree whose keys are all in
// one block, so within it the low 32 bits of two addresses compare just as the addresses do. A page
// has a root, 17 branches and 289 leaves, and a leaf has the labels of 11 stretches. Page n's
// branches are 17n to 17n + 16, and so are branch n's leaves.
part proofs/cells, proofs/writer

import ./tree { is_ascending, rank_of }

pub type Label = u16

// Sixteen keys fill one cache line, which is one AVX-512 vector or two of AVX2's.
const node_width = 16
const fanout = node_width + 1
type Node = [i32; node_width]

// A leaf is ten keys and then eleven labels, so that one cache line gives the answer. It's bytes
// and not a record, because only a whole line of keys compiles to one comparison.
const leaf_width = 10
const labels_at = 4 * leaf_width
type Leaf = [u8; 4 * node_width]

// The last key of a block. It never counts as smaller, so it also fills the places that have no
// key.
const padding = i32.max_value()

const empty_node: Node = [padding; node_width]
const empty_leaf: Leaf = leaf_of_padding()

fn leaf_of_padding() -> Leaf {
  var leaf = [u8(0); 4 * node_width]
  for k in 0..leaf_width { leaf.store_le32(4 * k, u32(padding)) }
  leaf
}

// A block runs from the smallest signed key to the largest, since AVX2 only compares signed
// numbers.
fn block_of(address: Int) -> Int {
  claim is_in_block(address, result)

  // This is (address + 2^31) / 2^32, rounded down. That sum would overflow near the highest
  // address, so it counts half blocks first, adds one, and then halves the count.
  ((address >> 31) + 1) >> 1
}

fn last_in_block(block: Int) -> Int { block * (1 << 32) + Int(padding) }

pub type Pages { roots: List<Node>, branches: List<Node>, leaves: List<Leaf> }
  where branches.size == roots.size * fanout and leaves.size == branches.size * fanout
  claim @cells().is_in_order()

pub spec fn Pages.count(self) -> Int { @roots.size }

// The label that a plain search of this page, from its first stretch on, would find.
pub spec fn Pages.label_at(self, page: Int, address: Int) -> Label {
  @cells().label(@cells().find(page, address))
}

// Whether that search ends in this leaf.
pub spec fn Pages.is_leaf_for(self, leaf: Int, page: Int, address: Int) -> Bool {
  0 <= page < @count() and leaf == @cells().find(page, address) / leaf_size
}

// Returns the label of an address that's in this page. Call it from a `simd fn`.
pub inline fn Pages.label_for(self, page: Int, address: Int) -> Label {
  proved require 0 <= page < @count()
  claim result == @label_at(page, address)
  claim never panics

  @search_leaf(@leaf_for(page, address), address)
}

// Returns the index of the leaf for an address that's in this page. Call it from a `simd fn`.
pub inline fn Pages.leaf_for(self, page: Int, address: Int) -> Int {
  proved require 0 <= page < @count()
  claim @is_leaf_for(result, page, address)
  claim never panics

  key = i32.wrap(address)
  proof nodes_lead_to_cell(@cells(), page, address)
  branch = page * fanout + count_smaller(@roots[page], key)
  branch * fanout + count_smaller(@branches[branch], key)
}

// Returns the label of an address that's in this leaf. Call it from a `simd fn`.
pub inline fn Pages.search_leaf(self, leaf_index: Int, address: Int) -> Label {
  spec page = leaf_index / leaves_per_page

  proved require @is_leaf_for(leaf_index, page, address)
  claim result == @label_at(page, address)
  claim never panics

  proof nodes_lead_to_cell(@cells(), page, address)
  leaf = @leaves[leaf_index]
  leaf.load_le16(labels_at + 2 * count_smaller_in_leaf(leaf, i32.wrap(address)))
}

// Returns the last address of the stretch that an address in this page is in. `page_end` is the
// page's last address. Call it from a `simd fn`.
pub inline fn Pages.stretch_end(self, page: Int, page_end: Int, address: Int) -> Int {
  proved require 0 <= page < @count() and address <= page_end
  claim address <= result <= page_end
  claim every other: Int {
    if address <= other <= result { @label_at(page, other) == @label_at(page, address) }
  }

  claim never panics

  proof nodes_lead_to_cell(@cells(), page, address)

  // A stretch that's alone in its page may take in many blocks.
  if @end_key(page * fanout * fanout, 0) == padding { return page_end }

  key = i32.wrap(address)
  leaf = @leaf_for(page, address)
  end_key = @end_key(leaf, count_smaller_in_leaf(@leaves[leaf], key))

  // The addresses from this one up to that key are in one block, and lead to the same cell.
  prove every other: Int {
    if address <= other <= address + end_key - key {
      @cells().find(page, other) == @cells().find(page, address)
    }
  } by {
    prove key_of(other) == key + other - address
  }

  // A full page's last stretch has no key, and the padding may stand for more than any address.
  min(address.saturating_add(Int(end_key) - Int(key)), page_end)
}

// Returns the key that `fill_cell` stored for this stretch, or the padding if there's none.
fn Pages.end_key(self, leaf: Int, slot: Int) -> i32 {
  proved require 0 <= leaf < @leaves.size and 0 <= slot < leaf_size
  claim result == @cells().key(leaf * leaf_size + slot)
  claim never panics

  branch = leaf / fanout
  if slot < leaf_width { return i32.wrap(@leaves[leaf].load_le32(4 * slot)) }
  if leaf % fanout < node_width { return @branches[branch][leaf % fanout] }
  if branch % fanout < node_width { return @roots[branch / fanout][branch % fanout] }
  padding
}

inline fn count_smaller_in_leaf(leaf: Leaf, key: i32) -> Int {
  claim every count in 0..=leaf_width {
    if splits_leaf(count, leaf, key) { result == count }
  }

  smaller = mask_smaller(k => i32.wrap(leaf.load_le32(4 * k)), key)

  // The labels were compared too, so their bits are dropped.
  Int((smaller & ((1 << leaf_width) - 1)).count_ones())
}

inline fn count_smaller(node: Node, key: i32) -> Int {
  claim every count in 0..=node_width {
    if splits_node(count, node, key) { result == count }
  }

  Int(mask_smaller(k => node[k], key).count_ones())
}

// In a `simd fn`, this is a vector comparison of a whole node. Bit k is set if key k is smaller.
inline fn mask_smaller(key_at: fn(Int) -> i32, key: i32) -> u32 {
  var smaller: u32 = 0
  for k in 0..node_width {
    smaller |= if key_at(k) < key { u32(1) << k } else { 0 }
  }

  smaller
}

// A writer reserves 289 leaves for each page, and this keeps their number within an Int. It never
// limits a map, which has fewer pages than ranges, since no list is longer than this.
pub const page_count_limit = 1 << 48

// The stretches need more pages or labels than there are.
pub data NoRoom {}

// Fills pages with stretches, from the lowest address up to the highest.
pub type PageWriter {
  max_pages: Size,
  roots: List<Node> = [],
  branches: List<Node> = [],
  leaves: List<Leaf> = [],
  // The last address of each page that's finished.
  page_ends: List<Int> = [],
  // The block of the first address that has no label yet.
  block: Int = block_of(Int.min_value()),
  // Where the next stretch goes, if a page is open.
  leaf: Size = 0,
  slot: Size = 0,
}

pub fn PageWriter.new(max_pages: Size) -> PageWriter {
  proved require max_pages <= page_count_limit
  claim result.is_valid() and result.next_address() == Int.min_value()
  claim never panics

  var writer = PageWriter { max_pages }
  writer.roots.reserve_exact(max_pages)
  writer.branches.reserve_exact(max_pages * fanout)
  writer.leaves.reserve_exact(max_pages * fanout * fanout)
  writer
}

// Labels the addresses after the last stretch, up to and including `end`.
pub inline fn PageWriter.add(edit self, end: Int, label: Label) fails NoRoom {
  proved require @is_valid() and @next_address() <= end
  claim if succeeds { @has_added(old self, end, label) }
  claim never panics
  claim terminates

  // A stretch that leaves its block is cut there. Alone in a page, it needs no key, so one such
  // page takes in any number of blocks.
  while @block < block_of(end) {
    // The parts that were cut off so far have their label, and some of the stretch is left.
    invariant @has_added(old self, @next_address() - 1, label) and @next_address() <= end
    decreases block_of(end) - @block

    if not @has_open_page() { @block = block_of(end) - 1 }
    @put(last_in_block(@block), label)
  }

  @put(end, label)
}

// Returns the pages and the last address of each, once a stretch has ended at the highest address.
pub fn PageWriter.finish(take self) -> (Pages, List<Int>) {
  require @page_ends.last() == Int.max_value()
  proved require @is_valid()
  claim is_ascending(result.1) and result.1.last() == Int.max_value()
  claim result.0.count() == result.1.size
  claim every address: Int {
    result.0.label_at(rank_of(address, result.1), address) == (old self).label_at(address)
  }

  claim never panics

  // The spare room stays. It's never touched, and giving it back would copy the leaves.
  PageWriter { roots, branches, leaves, page_ends, .. } = take self
  (Pages { roots, branches, leaves }, page_ends)
}

fn PageWriter.has_open_page(self) -> Bool { @page_ends.size < @roots.size }

// Adds a stretch that ends in the writer's block.
inline fn PageWriter.put(edit self, end: Int, label: Label) fails NoRoom {
  proved require @can_put(end)
  claim if succeeds { @has_added(old self, end, label) }
  claim never panics

  if not @has_open_page() { @open_page() }

  key = i32.wrap(end)
  is_full = @fill_cell(key, label)
  ends_block = key == padding
  if ends_block { @block += 1 }
  if is_full or ends_block or end == Int.max_value() { @page_ends.push(end) }
  proof put_adds_stretch(old self, self, end, label)
}

// A stretch's end becomes a key in the lowest node in which it isn't the last child. Returns true
// if there's no such node, since the page is now full.
inline fn PageWriter.fill_cell(edit self, key: i32, label: Label) -> Bool {
  spec cell = old @cursor()

  proved require @cells().has_whole_pages() and @slot < leaf_size and @leaf < @leaves.size
  claim result == is_last_in_page(cell)
  claim @cells().has_filled((old self).cells(), cell, key, label) and @roots.size == old @roots.size
  claim @cursor() == cell + 1 and @slot < leaf_size
  claim @page_ends == old @page_ends and @block == old @block
  claim never panics

  var is_full = false
  set_label(edit @leaves[@leaf], @slot, label)
  if @slot < leaf_width {
    set_key(edit @leaves[@leaf], @slot, key)
    @slot += 1
  } else {
    branch = @leaf / fanout
    if @leaf % fanout < node_width {
      @branches[branch][@leaf % fanout] = key
    } else if branch % fanout < node_width {
      @roots[branch / fanout][branch % fanout] = key
    } else {
      is_full = true
    }

    @leaf += 1
    @slot = 0
  }

  is_full
}

inline fn set_key(edit leaf: Leaf, slot: Int, key: i32) {
  proved require 0 <= slot < leaf_width
  claim every k in 0..leaf_width {
    slot_key(leaf, k) == if k == slot { key } else { slot_key(old leaf, k) }
  }

  claim every k in 0..leaf_size { slot_label(leaf, k) == slot_label(old leaf, k) }

  leaf.store_le32(4 * slot, u32.wrap(key))
}

inline fn set_label(edit leaf: Leaf, slot: Int, label: Label) {
  proved require 0 <= slot < leaf_size
  claim every k in 0..leaf_size {
    slot_label(leaf, k) == if k == slot { label } else { slot_label(old leaf, k) }
  }

  claim every k in 0..leaf_width { slot_key(leaf, k) == slot_key(old leaf, k) }

  leaf.store_le16(labels_at + 2 * slot, label)
}

fn PageWriter.open_page(edit self) fails NoRoom {
  proved require @cells().has_whole_pages()
  claim if succeeds {
    @cells().has_new_page((old self).cells()) and @leaf == old @leaves.size and @slot == 0
  }

  if @roots.size == @max_pages { fail NoRoom {} }

  @leaf = @leaves.size
  @slot = 0
  @roots.push(empty_node)
  @branches.grow_by(fanout, empty_node)
  @leaves.grow_by(fanout * fanout, empty_leaf)
}
