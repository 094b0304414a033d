// Finds a parcel's delivery zone among a courier's address ranges.
//
//     map = ZoneMap.new([AddressRange { first: 100, last: 199, zone: 7 }])
//     expect map.find(199) == 7 and map.find(200) is none

pub module

import ./ranges as address_ranges { is_backward, is_clash, is_sound }
import ./stretches { Stretches }
import ./tree { SearchTree }

pub type Zone = address_ranges.Zone
pub type AddressRange = address_ranges.AddressRange
pub type ListedRange = address_ranges.ListedRange
pub type Refusal = address_ranges.Refusal

// The number of searches that `find_all` runs together. Timing showed 64 to be slower, and 512 no
// faster.
const group_size = 256

// The tree's keys are the ends of the stretches, so an address's rank is its index in `zones`.
pub type ZoneMap { tree: SearchTree, zones: List<Zone?> }

// Builds a read-only map from ranges in any order. It refuses them if one ends before it starts, or
// if two share an address, even if they have the same zone.
pub fn ZoneMap.new(ranges: [AddressRange]) -> ZoneMap fails Refusal {
  claim succeeds == is_sound(ranges)
  claim if fails Refusal.backward(listed) { is_backward(listed, ranges) }
  claim if fails Refusal.overlap(lower, upper) { is_clash(lower, upper, ranges) }
  tested claim if succeeds {
    every range in ranges {
      result.find(range.first) == range.zone and result.find(range.last) == range.zone
    }
  }

  Stretches { ends, zones } = checked_stretches(ranges)
  ZoneMap { tree: SearchTree.new(ends), zones }
}

// A function of its own, so that its claims can speak of the ranges as the caller gave them.
fn checked_stretches(ranges: [AddressRange]) -> Stretches fails Refusal {
  claim if succeeds {
    result.describes(ranges) and result.ends.last() == Int.max_value()
  }

  claim never panics

  Stretches.of(address_ranges.in_address_order(ranges))
}

// Returns the zone of the range that covers the address, or none if no range does.
pub simd fn ZoneMap.find(self, address: Int) -> Zone? {
  claim never allocates

  @zones[@tree.rank(address)]
}

// Returns what `find` would for each address, in the same order. On a long list it's faster.
pub simd fn ZoneMap.find_all(self, addresses: [Int]) -> List<Zone?> {
  var found = List<Zone?>.filled(addresses.size, none), scratch = [0; group_size]
  for start in 0..addresses.size by group_size {
    group = addresses[start..].first_items(group_size)
    edit answers = found[start..start + group.size]
    edit ranks = scratch[..group.size]
    @tree.rank_each(group, edit ranks)
    for i, rank in ranks {
      addresses.prefetch(start + group_size + i)
      answers[i] = @zones[rank]
    }
  }

  found
}
