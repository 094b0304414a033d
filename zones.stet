// Finds a parcel's delivery zone among a courier's address ranges.
//
//     map = ZoneMap.new([AddressRange { first: 100, last: 199, zone: 7 }])
//     expect map.find(199) == 7 and map.find(200) is none

pub module

import ./ranges as address_ranges { is_backward, is_clash, is_sound }
import ./stretches { Stretches }
import ./tree { SearchTree, group_size }

pub type Zone = address_ranges.Zone
pub type AddressRange = address_ranges.AddressRange
pub type ListedRange = address_ranges.ListedRange
pub type Refusal = address_ranges.Refusal

// The tree's keys are the ends of the stretches, so an address's rank is its index in `zones`.
pub type ZoneMap { tree: SearchTree, zones: List<Zone?> }

// Builds a read-only map from ranges in any order. It refuses them if one ends before it starts, or
// if two share an address, even if they have the same zone.
pub fn ZoneMap.new(ranges: [AddressRange]) -> ZoneMap fails Refusal {
  claim succeeds == is_sound(ranges)
  claim if fails Refusal.backward(listed) { is_backward(listed, ranges) }
  claim if fails Refusal.overlap(lower, upper) { is_clash(lower, upper, ranges) }
  tested claim if succeeds {
    every range in ranges {
      result.find(range.first) == range.zone and result.find(range.last) == range.zone
    }
  }

  Stretches { ends, zones } = checked_stretches(ranges)
  ZoneMap { tree: SearchTree.new(ends), zones }
}

// A function of its own, so that its claims can speak of the ranges as the caller gave them.
fn checked_stretches(ranges: [AddressRange]) -> Stretches fails Refusal {
  claim if succeeds {
    result.describes(ranges) and result.ends.last() == Int.max_value()
  }

  claim never panics

  Stretches.of(address_ranges.in_address_order(ranges))
}

// Returns the zone of the range that covers the address, or none if no range does.
pub simd fn ZoneMap.find(self, address: Int) -> Zone? {
  claim never allocates

  @zones[@tree.rank(address)]
}

// Returns what `find` would for each address, in the same order. On a long list it's faster.
pub simd fn ZoneMap.find_all(self, addresses: [Int]) -> List<Zone?> {
  var found = List<Zone?>.filled(addresses.size, none)
  grouped = addresses.size - addresses.size % group_size
  for start in 0..grouped by group_size {
    ranks = @tree.ranks(addresses[start..start + group_size])
    for i in 0..group_size { found[start + i] = @zones[ranks[i]] }
  }

  for i in grouped..addresses.size { found[i] = @find(addresses[i]) }
  found
}
