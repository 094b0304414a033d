// Finds a parcel's delivery zone among a courier's address ranges.
//
//     map = ZoneMap.new([AddressRange { first: 100, last: 199, zone: 7 }])
//     expect map.find(199) == 7 and map.find(200) is none
//
// This file says what a map is, and each of its parts has one job that's done with a map.

pub module

part build, lookup, list, compare, amend, renumber

import ./ranges as address_ranges {
  address_order, is_address_order, is_clash, is_first_backward, is_sound, is_sound_below,
  range_text,
}
import ./changes as map_changes { change_order, is_change_order, is_sharing_of, shared_addresses }
import ./labels { Labeler, Legend }
import ./pages { NoRoom, PageWriter, Pages, page_count_limit }
import ./runs {
  add_to_comparison, add_to_listing, has_address, is_comparison, is_listing, listed_zone,
  listings_are_unique,
}
import ./stretches { Stretches, each_stretch, is_stretch, is_zone_of }
import ./tree { SearchTree, rank_of }

pub type Zone = address_ranges.Zone
pub type AddressRange = address_ranges.AddressRange
pub type ListedRange = address_ranges.ListedRange
pub type Refusal = address_ranges.Refusal
pub type Difference = runs.Difference
pub type Change = map_changes.Change
pub type Action = map_changes.Action
pub type AmendRefusal = map_changes.AmendRefusal
pub type Fault = map_changes.Fault
pub type Reason = map_changes.Reason
pub type SharedAddress = map_changes.SharedAddress
pub type ZonedAddress = map_changes.ZonedAddress

pub type ZoneMap { tree: SearchTree, below: Below }
  // Every address leads to a page or a stretch, and on to an answer.
  claim @tree.keys.last() == Int.max_value()
  claim @below.has_answers(@tree.keys)

// What the tree's ranks stand for.
type Below =
  // A rank is a page, which gives each of its addresses a label.
  | pages(Pages, Legend)
  // A rank is a stretch, and an index in the list.
  | stretches(List<Zone?>)

spec fn Below.has_answers(self, ends: [Int]) -> Bool {
  match self {
    :pages(pages, legend) => pages.count() == ends.size
      and every address: Int { legend.has(pages.label_at(rank_of(address, ends), address)) }
    :stretches(zones) => zones.size == ends.size
  }
}

// What plain searches of the tree's keys, and then of a page, would find.
spec fn ZoneMap.answer_at(self, address: Int) -> Zone? {
  rank = rank_of(address, @tree.keys)
  match @below {
    :pages(pages, legend) => legend.meaning_of(pages.label_at(rank, address))
    :stretches(zones) => if rank < zones.size { zones[rank] } else { none }
  }
}

spec fn ZoneMap.describes(self, ranges: [AddressRange]) -> Bool {
  every address: Int { is_zone_of(@answer_at(address), address, ranges) }
}
