// Finds a parcel's delivery zone among a courier's address ranges.
//
//     map = ZoneMap.new([AddressRange { first: 100, last: 199, zone: 7 }])
//     expect map.find(199) == 7 and map.find(200) is none

pub module

import ./ranges as address_ranges {
  address_order, is_address_order, is_clash, is_first_backward, is_sound, is_sound_below,
}
import ./pages { Label, NoRoom, PageWriter, Pages }
import ./stretches { Stretches, each_stretch }
import ./tree { SearchTree }

pub type Zone = address_ranges.Zone
pub type AddressRange = address_ranges.AddressRange
pub type ListedRange = address_ranges.ListedRange
pub type Refusal = address_ranges.Refusal

// The number of searches that `find_all` runs together. Timing showed 64 to be slower, and 512 no
// faster.
const group_size = 256

// Fewer addresses than this are quicker to look up one at a time.
const min_group_size = 8

// A map may have a page for this many ranges. That's about the memory that it would take without
// pages, so a map that's small or thinly spread does without them.
const ranges_per_page = 1000

const no_zone = Label.max_value()

pub type ZoneMap { tree: SearchTree, below: Below }

// What the tree's ranks stand for.
type Below =
  // A rank is a page. A label is a zone or `no_zone`, and the list is empty, unless some zone is
  // too large for that. Then a label is an index in the list.
  | pages(Pages, List<Zone?>)
  // A rank is a stretch, and an index in the list.
  | stretches(List<Zone?>)

// Builds a read-only map from ranges in any order. It refuses them if one ends before it starts, or
// if two share an address, even if they have the same zone.
pub fn ZoneMap.new(ranges: [AddressRange]) -> ZoneMap fails Refusal {
  claim succeeds == is_sound(ranges)
  claim if fails Refusal.backward(listed) { is_first_backward(listed, ranges) }
  claim if fails Refusal.overlap(lower, upper) { is_clash(lower, upper, ranges) }
  claim if fails Refusal.overlap(_, upper) { is_sound_below(upper.range.first, ranges) }
  tested claim if succeeds {
    every range in ranges {
      result.find(range.first) == range.zone and result.find(range.last) == range.zone
    }
  }

  order = address_order(ranges)
  with_pages(ranges, order, ranges.size / ranges_per_page) else without_pages(ranges, order)
}

// Returns none if the ranges don't fit in that many pages, or there are more zones than labels.
fn with_pages(ranges: [AddressRange], order: [Int], max_pages: Size) -> ZoneMap? {
  var writer = PageWriter.new(max_pages), labels = Map<Zone?, Int>()
  are_zones_labels = ranges.all(range => range.zone < no_zone)
  each_stretch(ranges, order, (end, zone) => {
    label = if are_zones_labels {
      Int(zone else no_zone)
    } else {
      labels.get_or_insert(zone, labels.size)
    }

    writer.add(end, Label.of(label) else fail NoRoom {})
  }) catch NoRoom(_) {
    return none
  }

  (pages, page_ends) = writer.finish()
  ZoneMap { tree: SearchTree.new(page_ends), below: :pages(pages, labels.keys()) }
}

fn without_pages(ranges: [AddressRange], order: [Int]) -> ZoneMap {
  proved require is_address_order(order, ranges)

  Stretches { ends, zones } = Stretches.of(ranges, order)
  ZoneMap { tree: SearchTree.new(ends), below: :stretches(zones) }
}

// Returns the zone of the range that covers the address, or none if no range does.
pub simd fn ZoneMap.find(self, address: Int) -> Zone? {
  claim never allocates

  rank = @tree.rank(address)
  match @below {
    :pages(pages, zones) => zone_of(pages.label_for(rank, address), zones)
    :stretches(zones) => zones[rank]
  }
}

// Returns what `find` would for each address, in the same order. On a long list it's faster.
pub simd fn ZoneMap.find_all(self, addresses: [Int]) -> List<Zone?> {
  if addresses.size < min_group_size { return addresses.map(address => @find(address)) }

  var found = List<Zone?>.filled(addresses.size, none), scratch = [0; group_size]
  for start in 0..addresses.size by group_size {
    group = addresses[start..].first_items(group_size)
    edit answers = found[start..start + group.size]
    edit at = scratch[..group.size]
    next_group = addresses[start + group.size..]
    @tree.rank_each(group, edit at)
    match @below {
      :pages(pages, zones) => {
        for i, address in group {
          next_group.prefetch(i)
          at[i] = pages.leaf_for(at[i], address)
        }

        for i, address in group { answers[i] = zone_of(pages.label_in(at[i], address), zones) }
      }
      :stretches(zones) => {
        for i, rank in at {
          next_group.prefetch(i)
          answers[i] = zones[rank]
        }
      }
    }
  }

  found
}

inline fn zone_of(label: Label, zones: [Zone?]) -> Zone? {
  if zones.is_empty() {
    // Written this way, it has no branch for the processor to mispredict at uncovered addresses.
    if label == no_zone { none } else { Zone(label) }
  } else {
    zones[label]
  }
}
