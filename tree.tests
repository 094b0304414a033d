// Builds a tree of the keys 0, 2, 4 and so on, looks for each key and each gap, and reads
// each key back.
fn expect_every_rank(key_count: Int) {
  tree = SearchTree.new(List.filled_by(key_count, i => 2 * i))
  for i in 0..key_count {
    expect tree.rank(2 * i) == i
    expect tree.rank(2 * i + 1) == i + 1
    expect tree.key(i) == 2 * i
  }

  expect tree.rank(Int.min_value()) == 0
  expect tree.rank(Int.max_value()) == key_count

  var ranks = List.filled(key_count + 1, 0)
  tree.rank_each(List.filled_by(ranks.size, i => 2 * i), edit ranks)
  expect ranks == List.filled_by(ranks.size, i => i)
}

test "every rank is right, however full the last nodes are" {
  for key_count in 0..=750 { expect_every_rank(key_count) }
}

test "every rank is right on both sides of a size that adds a level" {
  full_size = each(6561, 59_049)
  for key_count in full_size - 1..=full_size + 1 { expect_every_rank(key_count) }
}

test "a real key may equal the padding" {
  key_count = each(1, 7, 8, 9, 72, 73, 80, 81, 82)
  tree = SearchTree.new(List.filled_by(key_count, i => Int.max_value() - (key_count - 1 - i)))
  expect tree.rank(Int.max_value()) == key_count - 1
  expect tree.key(key_count - 1) == Int.max_value()
}

test "a rank is the number of smaller keys" (keys: List<Int>, other: Int) {
  tree = SearchTree.new(keys.sorted())
  for key in keys + [other] { expect tree.rank(key) == keys.count(each => each < key) }
}
