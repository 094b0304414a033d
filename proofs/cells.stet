// A flat view of the pages, and why a search of their nodes agrees with a plain search of that.
part of pages

const leaf_size = leaf_width + 1
const leaves_per_page = fanout * fanout
const page_size = leaves_per_page * leaf_size

// A cell is the place for one stretch, and has a label and a key. The cells are numbered through
// all the leaves, so page n's start at n * page_size.
spec data Cells { roots: List<Node>, branches: List<Node>, leaves: List<Leaf> }

spec fn Pages.cells(self) -> Cells {
  Cells { roots: @roots, branches: @branches, leaves: @leaves }
}

spec fn Cells.has_whole_pages(self) -> Bool {
  @branches.size == @roots.size * fanout and @leaves.size == @branches.size * fanout
}

spec fn Cells.size(self) -> Int { @roots.size * page_size }

spec fn slot_key(leaf: Leaf, slot: Int) -> i32 {
  opaque
  if 0 <= slot < leaf_width { i32.wrap(leaf.load_le32(4 * slot)) } else { padding }
}

spec fn slot_label(leaf: Leaf, slot: Int) -> Label {
  opaque
  if 0 <= slot < leaf_size { leaf.load_le16(labels_at + 2 * slot) } else { 0 }
}

// A cell's key is in the lowest node in which it isn't the last child. A page's last cell has none.
spec fn Cells.key(self, cell: Int) -> i32 {
  opaque
  if not (@has_whole_pages() and 0 <= cell < @size()) { return padding }

  leaf = cell / leaf_size
  branch = leaf / fanout
  if cell % leaf_size < leaf_width { return slot_key(@leaves[leaf], cell % leaf_size) }
  if leaf % fanout < node_width { return @branches[branch][leaf % fanout] }
  if branch % fanout < node_width { return @roots[branch / fanout][branch % fanout] }
  padding
}

spec fn Cells.label(self, cell: Int) -> Label {
  opaque
  if not (@has_whole_pages() and 0 <= cell < @size()) { return 0 }
  slot_label(@leaves[cell / leaf_size], cell % leaf_size)
}

// The keys within each page never fall.
spec fn Cells.is_in_order(self) -> Bool {
  opaque
  every j in 0..@size() {
    every i in j / page_size * page_size..j { @key(i) <= @key(j) }
  }
}

// The first cell of this page whose key isn't smaller than the address's.
spec fn Cells.find(self, page: Int, address: Int) -> Int {
  opaque

  claim @is_cell_for(result, page, address)

  @find_between(page * page_size, page * page_size + page_size - 1, key_of(address))
}

spec fn Cells.is_cell_for(self, cell: Int, page: Int, address: Int) -> Bool {
  first = page * page_size
  first <= cell < first + page_size
    and (every i in first..cell { @key(i) < key_of(address) })
    and (cell == first + page_size - 1 or key_of(address) <= @key(cell))
}

spec fn Cells.find_between(self, first: Int, last: Int, key: Int) -> Int {
  require first <= last
  decreases last - first
  claim first <= result <= last and (result == last or key <= @key(result))
  claim every i in first..result { @key(i) < key }

  if first == last or key <= @key(first) { first } else { @find_between(first + 1, last, key) }
}

// An address's low 32 bits, as a signed number.
spec fn key_of(address: Int) -> Int { (address + (1 << 31)).floor_mod(1 << 32) - (1 << 31) }

// The first `count` keys are smaller than `key`, and the rest aren't.
spec fn splits_node(count: Int, node: Node, key: Int) -> Bool {
  every k in 0..node_width { (node[k] < key) == (k < count) }
}

spec fn splits_leaf(count: Int, leaf: Leaf, key: Int) -> Bool {
  every k in 0..leaf_width { (slot_key(leaf, k) < key) == (k < count) }
}

proof fn cell_splits_page(cells: Cells, page: Int, address: Int, other: Int) {
  require cells.is_in_order(), 0 <= page < cells.roots.size
  require page * page_size <= other < (page + 1) * page_size - 1
  claim (cells.key(other) < key_of(address)) == (other < cells.find(page, address))
}

// In each node above a cell, the keys that are smaller are those of the children before it.
proof fn nodes_lead_to_cell(cells: Cells, page: Int, address: Int) {
  require cells.has_whole_pages(), cells.is_in_order(), 0 <= page < cells.roots.size

  spec cell = cells.find(page, address)
  spec leaf = cell / leaf_size
  spec branch = leaf / fanout
  spec key = key_of(address)

  claim 0 <= cell < cells.size() and branch / fanout == page and leaf / leaves_per_page == page
  claim splits_node(branch % fanout, cells.roots[page], key)
  claim splits_node(leaf % fanout, cells.branches[branch], key)
  claim splits_leaf(cell % leaf_size, cells.leaves[leaf], key)

  prove every k in 0..node_width { (cells.roots[page][k] < key) == (k < branch % fanout) } by {
    other = (page * fanout + k + 1) * fanout * leaf_size - 1
    cell_splits_page(cells, page, address, other)
  }

  prove every k in 0..node_width { (cells.branches[branch][k] < key) == (k < leaf % fanout) } by {
    other = (branch * fanout + k + 1) * leaf_size - 1
    cell_splits_page(cells, page, address, other)
  }

  prove every k in 0..leaf_width {
    (slot_key(cells.leaves[leaf], k) < key) == (k < cell % leaf_size)
  } by {
    other = leaf * leaf_size + k
    cell_splits_page(cells, page, address, other)
  }
}
