// A courier's address ranges, and the check that no address is in two of them.

pub type Zone = u32

// Both `first` and `last` are in the range.
pub data AddressRange { first: Int, last: Int, zone: Zone }

// A range, with its index in the list that the caller gave.
pub data ListedRange { index: Int, range: AddressRange }

pub type Refusal =
  | backward(ListedRange)              // Its last address is below its first.
  | overlap(ListedRange, ListedRange)  // The first of these starts no later than the second.

ListedRange is Shown {
  fn text(self) -> Text {
    "range {@index} ({@range.first} to {@range.last}, zone {@range.zone})"
  }
}

Refusal is Shown {
  fn text(self) -> Text {
    match self {
      :backward(listed) => "{listed} ends before it starts"
      :overlap(lower, upper) => "{lower} and {upper} both cover address {upper.range.first}"
    }
  }
}

// Returns the ranges from the lowest to the highest, or refuses them.
pub fn in_address_order(ranges: [AddressRange]) -> List<AddressRange> fails Refusal {
  claim succeeds == is_sound(ranges)
  claim if fails Refusal.backward(listed) { is_backward(listed, ranges) }
  claim if fails Refusal.overlap(lower, upper) { is_clash(lower, upper, ranges) }
  claim if succeeds { is_ascending(result) }
  claim if succeeds {
    every range in ranges { result.has(range) }
  }

  claim if succeeds {
    every range in result { ranges.has(range) }
  }

  for index, range in ranges {
    if range.last < range.first { fail :backward(ListedRange { index, range }) }
  }

  var listed = List.filled_by(ranges.size, index => ListedRange { index, range: ranges[index] })
  listed.sort_by_int(each => each.range.first)

  // In this order, if any two ranges overlap then two neighbors do.
  for i in 1..listed.size {
    if listed[i].range.first <= listed[i - 1].range.last { fail :overlap(listed[i - 1], listed[i]) }
  }

  listed.map(each => each.range)
}

pub spec fn covers(range: AddressRange, address: Int) -> Bool {
  range.first <= address <= range.last
}

// No range is backward, and no two of them overlap.
pub spec fn is_sound(ranges: [AddressRange]) -> Bool {
  (every range in ranges { range.first <= range.last }) and every i in 0..ranges.size {
    every j in 0..i {
      ranges[i].last < ranges[j].first or ranges[j].last < ranges[i].first
    }
  }
}

// No range is backward, and each lies wholly above those before it.
pub spec fn is_ascending(ranges: [AddressRange]) -> Bool {
  (every range in ranges { range.first <= range.last }) and every i in 0..ranges.size {
    every j in 0..i { ranges[j].last < ranges[i].first }
  }
}

pub spec fn is_backward(listed: ListedRange, ranges: [AddressRange]) -> Bool {
  is_listed(listed, ranges) and listed.range.last < listed.range.first
}

// They're two different entries of the list, and both cover the address that the message names.
pub spec fn is_clash(lower: ListedRange, upper: ListedRange, ranges: [AddressRange]) -> Bool {
  is_listed(lower, ranges)
    and is_listed(upper, ranges)
    and lower.index != upper.index
    and covers(lower.range, upper.range.first)
    and covers(upper.range, upper.range.first)
}

spec fn is_listed(listed: ListedRange, ranges: [AddressRange]) -> Bool {
  0 <= listed.index < ranges.size and ranges[listed.index] == listed.range
}
