// Why each address in the pages that a writer fills leads to its stretch's label.
part of pages

spec fn is_in_block(address: Int, block: Int) -> Bool {
  -(1 << 31) <= address - block * (1 << 32) < 1 << 31
}

spec fn is_last_in_page(cell: Int) -> Bool { cell % page_size == page_size - 1 }

// One more page, whose keys are all padding, as `key` has it for cells that don't exist.
spec fn Cells.has_new_page(self, before: Cells) -> Bool {
  @has_whole_pages()
    and @roots.size == before.roots.size + 1
    and (every i in 0..@size() { @key(i) == before.key(i) })
    and every i in 0..before.size() { @label(i) == before.label(i) }
}

spec fn Cells.has_filled(self, before: Cells, cell: Int, key: Int, label: Label) -> Bool {
  @has_whole_pages()
    and (every i in 0..@size() {
      if i != cell { @key(i) == before.key(i) }
    })
    and @key(cell) == (if is_last_in_page(cell) { Int(padding) } else { key })
    and (every i in 0..cell { @label(i) == before.label(i) })
    and @label(cell) == label
}

spec fn PageWriter.cells(self) -> Cells {
  Cells { roots: @roots, branches: @branches, leaves: @leaves }
}

// The cell that the next stretch goes in, if a page is open.
spec fn PageWriter.cursor(self) -> Int { @leaf * leaf_size + @slot }

// The first address of the page that's open, or else of the next one.
spec fn PageWriter.page_start(self) -> Int {
  if @page_ends.size == 0 { Int.min_value() } else { @page_ends[@page_ends.size - 1] + 1 }
}

// The first address that has no label yet.
pub spec fn PageWriter.next_address(self) -> Int {
  if @page_ends.size < @roots.size {
    @block * (1 << 32) + @cells().key(@cursor() - 1) + 1
  } else {
    @page_start()
  }
}

// The label that a search would find for an address that has one.
pub spec fn PageWriter.label_at(self, address: Int) -> Label {
  opaque
  @cells().label(@cells().find(rank_of(address, @page_ends), address))
}

spec fn PageWriter.has_sound_pages(self) -> Bool {
  opaque
  @cells().is_in_order()
    and is_ascending(@page_ends)
    and if @page_ends.size < @roots.size {
      every i in @cursor()..@cells().size() { @cells().key(i) == padding }
    }
}

// An open page has some stretches, which are all in the writer's block, and room for another.
spec fn PageWriter.has_sound_cursor(self) -> Bool {
  @cells().has_whole_pages()
    and @page_ends.size <= @roots.size <= @page_ends.size + 1
    and if @page_ends.size < @roots.size {
      @slot < leaf_size
        and @page_ends.size * page_size < @cursor() < @cells().size()
        and is_in_block(@page_start(), @block)
        and @page_start() < @next_address() <= Int.max_value()
    }
}

pub spec fn PageWriter.is_valid(self) -> Bool {
  @has_sound_pages() and @has_sound_cursor() and is_in_block(@next_address(), @block)
}

// The addresses that had a label still have it, and the rest up to `end` have this one.
pub spec fn PageWriter.has_added(self, before: PageWriter, end: Int, label: Label) -> Bool {
  @is_valid()
    and @next_address() == end + 1
    and before.next_address() <= end + 1
    and every address: Int {
      if Int.min_value() <= address <= end {
        @label_at(address)
          == if address < before.next_address() { before.label_at(address) } else { label }
      }
    }
}

// A stretch may start in an earlier block only if it will be alone in its page.
spec fn PageWriter.can_put(self, end: Int) -> Bool {
  @has_sound_pages()
    and @has_sound_cursor()
    and @next_address() <= end
    and is_in_block(end, @block)
    and (is_in_block(@next_address(), @block)
      or (@page_ends.size == @roots.size and key_of(end) == padding))
}

spec fn PageWriter.next_cell(self) -> Int {
  if @page_ends.size < @roots.size { @cursor() } else { @cells().size() }
}

// What `put` does to each field.
spec fn PageWriter.has_put(self, before: PageWriter, end: Int, label: Label) -> Bool {
  cell = before.next_cell()
  ends_block = key_of(end) == padding
  ends_page = is_last_in_page(cell) or ends_block or end == Int.max_value()
  Int.min_value() <= end <= Int.max_value()
    and @cells().has_filled(before.cells(), cell, key_of(end), label)
    and @roots.size == before.page_ends.size + 1
    and @cursor() == cell + 1
    and @slot < leaf_size
    and @block == before.block + Int(ends_block)
    and @page_ends == if ends_page { before.page_ends + [end] } else { before.page_ends }
}

proof fn put_keeps_writer_valid(before: PageWriter, after: PageWriter, end: Int, label: Label) {
  require before.can_put(end), after.has_put(before, end, label)
  claim after.is_valid() and after.next_address() == end + 1
}

proof fn put_labels_address(
  before: PageWriter,
  after: PageWriter,
  end: Int,
  label: Label,
  address: Int,
) {
  require before.can_put(end), after.has_put(before, end, label), Int.min_value() <= address <= end
  claim after.label_at(address)
    == if address < before.next_address() { before.label_at(address) } else { label }

  page = rank_of(address, before.page_ends)
  prove rank_of(address, after.page_ends) == page
  prove (page == before.page_ends.size) == (before.page_start() <= address)
  prove if is_in_block(address, before.block) {
    key_of(address) == address - before.block * (1 << 32)
  }
}

proof fn put_adds_stretch(before: PageWriter, after: PageWriter, end: Int, label: Label) {
  require before.can_put(end), after.has_put(before, end, label)
  claim after.has_added(before, end, label)

  put_keeps_writer_valid(before, after, end, label)
  prove every address: Int {
    if Int.min_value() <= address <= end {
      after.label_at(address)
        == if address < before.next_address() { before.label_at(address) } else { label }
    }
  } by {
    put_labels_address(before, after, end, label, address)
  }
}
