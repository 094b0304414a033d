// A courier's address ranges, and the check that no address is in two of them.
import sorted/numbers

pub type Zone = u32

// Both `first` and `last` are in the range.
pub data AddressRange { first: Int, last: Int, zone: Zone }

// A range, with its index in the list that the caller gave.
pub data ListedRange { index: Int, range: AddressRange }

pub type Refusal =
  | backward(ListedRange)              // Its last address is below its first.
  | overlap(ListedRange, ListedRange)  // The first of these starts no later than the second.

// A range as every refusal prints it. Making this its `Shown` text would change how callers' own
// ranges print.
pub fn range_text(range: AddressRange) -> Text {
  "{range.first} to {range.last}, zone {range.zone}"
}

ListedRange is Shown {
  fn text(self) -> Text { "range {@index} ({range_text(@range)})" }
}

Refusal is Shown {
  fn text(self) -> Text {
    match self {
      :backward(listed) => "{listed} ends before it starts"
      :overlap(lower, upper) => "{lower} and {upper} both cover address {upper.range.first}"
    }
  }
}

// Returns the ranges' indexes, from the lowest range to the highest, or refuses the ranges.
pub fn address_order(ranges: [AddressRange]) -> List<Int> fails Refusal {
  claim succeeds == is_sound(ranges)
  claim if fails Refusal.backward(listed) { is_first_backward(listed, ranges) }
  claim if fails Refusal.overlap(lower, upper) { is_clash(lower, upper, ranges) }
  claim if fails Refusal.overlap(_, upper) { is_sound_below(upper.range.first, ranges) }
  claim if succeeds { is_address_order(result, ranges) }
  claim never panics

  for index, range in ranges {
    if range.last < range.first { fail :backward(ListedRange { index, range }) }
  }

  order = indexes_by_first(ranges)

  // In this order, if any two ranges overlap then two neighbors do.
  for i in 1..order.size {
    lower = ListedRange { index: order[i - 1], range: ranges[order[i - 1]] }
    upper = ListedRange { index: order[i], range: ranges[order[i]] }
    if upper.range.first <= lower.range.last { fail :overlap(lower, upper) }
  }

  order
}

// An index and an address that are below these limits fit in one Int together.
const index_limit = 1 << 22
const address_limit = 1 << 41

// Returns the indexes in order of their ranges' first addresses. Ties keep the list's order.
fn indexes_by_first(ranges: [AddressRange]) -> List<Int> {
  claim has_each_index_once(result, ranges.size)
  claim is_by_first(result, ranges)

  if ranges.size <= index_limit and ranges.all(range => 0 <= range.first < address_limit) {
    return indexes_by_packed_first(ranges)
  }

  var order = List.filled_by(ranges.size, index => index)
  order.sort_by_int(index => ranges[index].first)
  order
}

// Plain numbers sort several times as fast, and need no more memory.
fn indexes_by_packed_first(ranges: [AddressRange]) -> List<Int> {
  proved require ranges.size <= index_limit
  proved require every range in ranges { 0 <= range.first < address_limit }
  claim has_each_index_once(result, ranges.size)
  claim is_by_first(result, ranges)

  var keys = List.filled_by(ranges.size, index => ranges[index].first * index_limit + index)
  numbers.sort_ints(edit keys)
  for edit key in keys { key %= index_limit }
  keys
}

spec fn has_each_index_once(order: [Int], count: Int) -> Bool {
  (every index in order { 0 <= index < count })
    and (every index in 0..count { order.has(index) })
    and every i in 0..order.size {
      every j in 0..i { order[j] != order[i] }
    }
}

spec fn is_by_first(order: [Int], ranges: [AddressRange]) -> Bool {
  every i in 1..order.size { ranges[order[i - 1]].first <= ranges[order[i]].first }
}

pub spec fn AddressRange.covers(self, address: Int) -> Bool { @first <= address <= @last }

// No range is backward, and no two of them overlap.
pub spec fn is_sound(ranges: [AddressRange]) -> Bool {
  (every range in ranges { range.first <= range.last }) and every i in 0..ranges.size {
    every j in 0..i {
      ranges[i].last < ranges[j].first or ranges[j].last < ranges[i].first
    }
  }
}

// It has every range's index and nothing else. No range is backward, and each lies wholly above
// those before it.
pub spec fn is_address_order(order: [Int], ranges: [AddressRange]) -> Bool {
  has_each_index_once(order, ranges.size)
    and (every range in ranges { range.first <= range.last })
    and every i in 0..order.size {
      every j in 0..i { ranges[order[j]].last < ranges[order[i]].first }
    }
}

pub spec fn is_first_backward(listed: ListedRange, ranges: [AddressRange]) -> Bool {
  is_listed(listed, ranges)
    and listed.range.last < listed.range.first
    and every i in 0..listed.index { ranges[i].first <= ranges[i].last }
}

// No range is backward, and no two of them share an address that's below `limit`.
pub spec fn is_sound_below(limit: Int, ranges: [AddressRange]) -> Bool {
  (every range in ranges { range.first <= range.last }) and every i in 0..ranges.size {
    every j in 0..i {
      every address: Int {
        if ranges[i].covers(address) and ranges[j].covers(address) { limit <= address }
      }
    }
  }
}

// They're two different entries of the list, and both cover the address that the message names.
pub spec fn is_clash(lower: ListedRange, upper: ListedRange, ranges: [AddressRange]) -> Bool {
  is_listed(lower, ranges)
    and is_listed(upper, ranges)
    and lower.index != upper.index
    and lower.range.covers(upper.range.first)
    and upper.range.covers(upper.range.first)
}

spec fn is_listed(listed: ListedRange, ranges: [AddressRange]) -> Bool {
  0 <= listed.index < ranges.size and ranges[listed.index] == listed.range
}
