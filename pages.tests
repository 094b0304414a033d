import ./helpers { highest, lowest }

// Writes stretches with these ends and then a last one, labels them in order, and looks for each
// one's first, middle and last address, and for where it ends. Returns the number of pages.
fn expect_every_label(ends: [Int]) -> Int {
  all_ends = ends.filter(end => end < highest) + [highest]
  var writer = PageWriter.new(2 * min(all_ends.size, 50) + 2)
  for i, end in all_ends { writer.add(end, Label(i)) }
  (pages, page_ends) = writer.finish()

  for i, end in all_ends {
    start = if i == 0 { lowest } else { all_ends[i - 1] + 1 }
    for address in [start, (start / 2 + end / 2).clamp(start, end), end] {
      page = page_ends.partition_point(page_end => page_end < address)
      expect pages.label_for(page, address) == i
      expect pages.stretch_end(page, page_ends[page], address) == min(end, page_ends[page])
    }
  }

  page_ends.size
}

test "every label is right, however full the last leaf and branch are" {
  for count in 0..=200 {
    _ = expect_every_label(List.filled_by(count, i => 3 * i - 100))
  }
}

test "a full page is followed by another" {
  count = each(page_size - 2, page_size - 1, page_size, page_size + 1, 2 * page_size)

  // Three more pages take in the blocks below, the blocks above, and the highest block.
  expect expect_every_label(List.filled_by(count, i => i)) == count.ceil_div(page_size) + 3
}

test "a page may fill up at or beside the end of a block" {
  last = last_in_block(each(-1, 0, 5)) + each(-1, 0, 1, 2)
  _ = expect_every_label(List.filled_by(page_size + 20, i => last - page_size + 1 + i))
}

test "a page may fill up in the highest block, whose last key is past the highest address" {
  last = highest - each(0, 1, 2)
  _ = expect_every_label(List.filled_by(page_size, i => last - (page_size - 1 - i)))
}

test "stretches may end at or beside the ends of any blocks" {
  edges = [lowest, last_in_block(-1), last_in_block(0), last_in_block(3), highest - 2]
  var ends = List<Int>()
  for edge in edges {
    if each(none, some(0), some(1)) is some(offset) { ends.push(edge + offset) }
  }

  _ = expect_every_label(ends)
}

test "every label is right wherever the stretches end" (ends: List<Int>, shift: u8) {
  _ = expect_every_label(
    Set.of(ends.first_items(40).map(end => end >> (shift % 64))).keys().sorted()
  )
}

test "a writer fails once its pages have run out" {
  var writer = PageWriter.new(2)
  writer.add(0, 1)
  expect writer.add(1 << 40, 2) fails NoRoom {}
}
