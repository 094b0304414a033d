// Finds a parcel's delivery zone among a courier's address ranges.
//
//     map = ZoneMap.new([AddressRange { first: 100, last: 199, zone: 7 }])
//     expect map.find(199) == 7 and map.find(200) is none

pub module

part amend, renumber, proofs/labels

import ./ranges as address_ranges {
  address_order, covers, is_address_order, is_clash, is_first_backward, is_sound, is_sound_below,
}
import ./changes as map_changes { change_order, is_change_order, is_sharing_of, shared_addresses }
import ./pages { Label, NoRoom, PageWriter, Pages }
import ./runs {
  add_to_comparison, add_to_listing, has_address, is_comparison, is_listing, listings_are_unique,
  zone_in,
}
import ./stretches { Stretches, each_stretch, is_stretch, is_zone_of }
import ./tree { SearchTree, rank_of }

pub type Zone = address_ranges.Zone
pub type AddressRange = address_ranges.AddressRange
pub type ListedRange = address_ranges.ListedRange
pub type Refusal = address_ranges.Refusal
pub type Difference = runs.Difference
pub type Change = map_changes.Change
pub type Action = map_changes.Action
pub type AmendRefusal = map_changes.AmendRefusal
pub type Fault = map_changes.Fault
pub type Reason = map_changes.Reason
pub type SharedAddress = map_changes.SharedAddress
pub type ZonedAddress = map_changes.ZonedAddress

// The number of searches that `find_all` runs together. Timing showed 64 to be slower, and 512 no
// faster.
const group_size = 256

// Fewer addresses than this are quicker to look up one at a time.
const min_group_size = 8

// A map may have a page for this many ranges. That's about the memory that it would take without
// pages, so a map that's small or thinly spread does without them.
const ranges_per_page = 1000

const no_zone = Label.max_value()

pub type ZoneMap { tree: SearchTree, below: Below }
  // Every address leads to a page or a stretch, and on to an answer.
  claim @tree.keys.last() == Int.max_value()
  claim @below.has_answers(@tree.keys)

// What the tree's ranks stand for.
type Below =
  // A rank is a page. A label is a zone or `no_zone`, and the list is empty, unless some zone is
  // too large for that. Then a label is an index in the list.
  | pages(Pages, List<Zone?>)
  // A rank is a stretch, and an index in the list.
  | stretches(List<Zone?>)

spec fn Below.has_answers(self, ends: [Int]) -> Bool {
  match self {
    :pages(pages, zones) => pages.count() == ends.size and every address: Int {
      zones.size == 0 or pages.label_at(rank_of(address, ends), address) < zones.size
    }
    :stretches(zones) => zones.size == ends.size
  }
}

// What plain searches of the tree's keys, and then of a page, would find.
spec fn ZoneMap.zone_at(self, address: Int) -> Zone? {
  rank = rank_of(address, @tree.keys)
  match @below {
    :pages(pages, zones) => meaning_of(pages.label_at(rank, address), zones)
    :stretches(zones) => if rank < zones.size { zones[rank] } else { none }
  }
}

// What `zone_of` returns, with a value for every label.
spec fn meaning_of(label: Label, zones: [Zone?]) -> Zone? {
  if label < zones.size { zones[label] } else if label == no_zone { none } else { Zone(label) }
}

spec fn ZoneMap.describes(self, ranges: [AddressRange]) -> Bool {
  every address: Int { is_zone_of(@zone_at(address), address, ranges) }
}

// Builds a read-only map from ranges in any order. It refuses them if one ends before it starts, or
// if two share an address, even if they have the same zone.
pub fn ZoneMap.new(ranges: [AddressRange]) -> ZoneMap fails Refusal {
  claim succeeds == is_sound(ranges)
  claim if fails Refusal.backward(listed) { is_first_backward(listed, ranges) }
  claim if fails Refusal.overlap(lower, upper) { is_clash(lower, upper, ranges) }
  claim if fails Refusal.overlap(_, upper) { is_sound_below(upper.range.first, ranges) }

  // Every address of a range goes to that range's zone, and no other address gets a zone.
  claim if succeeds {
    every range in ranges {
      every address: Int {
        if covers(range, address) { result.find(address) == range.zone }
      }
    }
  }

  claim if succeeds {
    every address: Int {
      if every range in ranges { not covers(range, address) } { result.find(address) is none }
    }
  }

  claim never panics
  claim terminates

  order = address_order(ranges)
  with_pages(ranges, order, ranges.size / ranges_per_page) else without_pages(ranges, order)
}

// Returns none if the ranges don't fit in that many pages, or there are more zones than labels.
fn with_pages(ranges: [AddressRange], order: [Int], max_pages: Size) -> ZoneMap? {
  proved require is_address_order(order, ranges) and max_pages <= 1 << 48
  claim if result is some(map) { map.describes(ranges) }
  claim never panics

  var writer = PageWriter.new(max_pages), labels = Map<Zone?, Int>()
  are_zones_labels = ranges.all(range => range.zone < no_zone)
  spec var start = Int.min_value()
  each_stretch(ranges, order, (end, zone) => {
    invariant writer.is_valid() and writer.next_address() == start
    invariant is_numbering(labels) and (labels.size == 0 or not are_zones_labels)
    invariant has_zones(writer, labels.keys(), are_zones_labels, ranges)

    // Each stretch starts where the last one ended, and its addresses all have this zone.
    prove is_stretch(start, end, zone, ranges)
    label = if are_zones_labels { Label(zone else no_zone) } else { number_of(zone, edit labels) }
    writer.add(end, label)
    spec start = end + 1
  }) catch NoRoom(_) {
    return none
  }

  (pages, page_ends) = writer.finish()
  ZoneMap { tree: SearchTree.new(page_ends), below: :pages(pages, labels.keys()) }
}

// Returns the zone's index among the keys of `labels`, and adds it there if it's new.
inline fn number_of(zone: Zone?, edit labels: Map<Zone?, Int>) -> Label fails NoRoom {
  proved require is_numbering(labels)
  claim if succeeds {
    is_numbering(labels) and (old labels).keys().is_prefix_of(labels.keys())
  }

  claim if succeeds { result < labels.size and labels.keys()[result] == zone }
  claim never panics

  Label.of(labels.get_or_insert(zone, labels.size)) else fail NoRoom {}
}

fn without_pages(ranges: [AddressRange], order: [Int]) -> ZoneMap {
  proved require is_address_order(order, ranges)
  claim result.describes(ranges)

  Stretches { ends, zones } = Stretches.of(ranges, order)
  ZoneMap { tree: SearchTree.new(ends), below: :stretches(zones) }
}

// Returns the zone of the range that covers the address, or none if no range does.
pub simd fn ZoneMap.find(self, address: Int) -> Zone? {
  claim result == @zone_at(address)
  claim never panics
  claim terminates
  claim never allocates

  rank = @tree.rank(address)
  match @below {
    :pages(pages, zones) => zone_of(pages.label_for(rank, address), zones)
    :stretches(zones) => zones[rank]
  }
}

// Returns what `find` would for each address, in the same order. On a long list it's faster.
pub simd fn ZoneMap.find_all(self, addresses: [Int]) -> List<Zone?> {
  claim result.size == addresses.size
  claim every i, address in addresses { result[i] == @find(address) }
  claim never panics
  claim terminates

  if addresses.size < min_group_size { return addresses.map(address => @find(address)) }

  var found = List<Zone?>.filled(addresses.size, none), scratch = [0; group_size]
  for start in 0..addresses.size by group_size {
    invariant found.size == addresses.size

    // The earlier groups have their answers.
    invariant every i in 0..min(start, addresses.size) { found[i] == @zone_at(addresses[i]) }

    group = addresses[start..].first_items(group_size)
    edit answers = found[start..start + group.size]
    edit at = scratch[..group.size]
    next_group = addresses[start + group.size..]
    @tree.rank_each(group, edit at)
    match @below {
      :pages(pages, zones) => {
        for i, address in group {
          next_group.prefetch(i)
          at[i] = pages.leaf_for(at[i], address)
        }

        for i, address in group { answers[i] = zone_of(pages.label_in(at[i], address), zones) }
      }
      :stretches(zones) => {
        for i, rank in at {
          next_group.prefetch(i)
          answers[i] = zones[rank]
        }
      }
    }
  }

  found
}

inline fn zone_of(label: Label, zones: [Zone?]) -> Zone? {
  if zones.is_empty() {
    // Written this way, it has no branch for the processor to mispredict at uncovered addresses.
    if label == no_zone { none } else { Zone(label) }
  } else {
    zones[label]
  }
}

// Returns the map's table in address order. Ranges that touch and have the same zone come back as
// one, so two maps with the same answers have the same listing.
pub fn ZoneMap.list(self) -> List<AddressRange> {
  claim is_listing(result)
  claim every address: Int { is_zone_of(@find(address), address, result) }
  claim never panics
  claim terminates

  @list_between(Int.min_value(), Int.max_value())
}

// Lists just the addresses from `low` to `high`, and cuts a range that crosses either of them.
fn ZoneMap.list_between(self, low: Int, high: Int) -> List<AddressRange> {
  proved require low <= high
  claim is_listing(result)
  claim every address: Int {
    zone_in(result, address) == if low <= address <= high { @zone_at(address) } else { none }
  }

  claim never panics
  claim terminates

  var listing = List<AddressRange>(), first = low
  loop {
    invariant low <= first <= high
    invariant every address: Int {
      zone_in(listing, address) == if low <= address < first { @zone_at(address) } else { none }
    }

    decreases high - first

    last = min(@stretch_end(first), high)
    add_to_listing(edit listing, first, last, @find(first))
    if last == high { return listing }
    first = last + 1
  }
}

// A listing is never refused, and the map that's built from it answers as the listed map does.
pub proof fn listing_builds_same_map(map: ZoneMap, address: Int) {
  require Int.min_value() <= address <= Int.max_value()
  claim ZoneMap.new(map.list()).find(address) == map.find(address)
}

pub proof fn same_answers_list_alike(a: ZoneMap, b: ZoneMap) {
  require every address: Int { a.find(address) == b.find(address) }
  claim a.list() == b.list()

  listings_are_unique(a.list(), b.list())
}

// Returns the runs of addresses whose answers differ in the other map, in address order. Runs that
// touch and have the same two answers come back as one.
pub fn ZoneMap.compare(self, after: ZoneMap) -> List<Difference> {
  claim is_comparison(result)

  // Each run has the right two answers for all of its addresses.
  claim every run in result {
    every address: Int {
      if run.holds(address) {
        @find(address) == run.before and after.find(address) == run.after
      }
    }
  }

  // It holds every address whose answer differs, and no other.
  claim every address: Int {
    (@find(address) != after.find(address)) == any run in result { run.holds(address) }
  }

  claim never panics
  claim terminates

  var differences = List<Difference>(), first = Int.min_value()
  loop {
    invariant every run in differences {
      every address: Int {
        if run.holds(address) {
          @zone_at(address) == run.before and after.zone_at(address) == run.after
        }
      }
    }

    invariant every address: Int {
      if address < first and @zone_at(address) != after.zone_at(address) {
        has_address(differences, address)
      }
    }

    decreases Int.max_value() - first

    last = min(@stretch_end(first), after.stretch_end(first))
    add_to_comparison(edit differences, Difference {
      first,
      last,
      before: @find(first),
      after: after.find(first),
    })

    if last == Int.max_value() { return differences }
    first = last + 1
  }
}

// Returns the last address of the stretch that this one is in, or of its page if that comes first.
// A map keeps no copy of its ranges, which would slow its building, so it's read by this.
simd fn ZoneMap.stretch_end(self, address: Int) -> Int {
  claim address <= result
  claim every other: Int {
    if address <= other <= result { @zone_at(other) == @zone_at(address) }
  }

  claim never panics
  claim terminates

  rank = @tree.rank(address)
  match @below {
    :pages(pages, _) => pages.stretch_end(rank, @tree.key(rank), address)
    :stretches(_) => @tree.key(rank)
  }
}
