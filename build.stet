// Builds a map from ranges, and chooses whether it gets pages.
part of zones

// A map may have a page for this many ranges. That's about the memory that it would take without
// pages, so a map that's small or thinly spread does without them.
const ranges_per_page = 1000

// Builds a read-only map from ranges in any order. It refuses them if one ends before it starts, or
// if two share an address, even if they have the same zone.
pub fn ZoneMap.new(ranges: [AddressRange]) -> ZoneMap fails Refusal {
  claim succeeds == is_sound(ranges)
  claim if fails Refusal.backward(listed) { is_first_backward(listed, ranges) }
  claim if fails Refusal.overlap(lower, upper) { is_clash(lower, upper, ranges) }
  claim if fails Refusal.overlap(_, upper) { is_sound_below(upper.range.first, ranges) }

  // Every address of a range goes to that range's zone, and no other address gets a zone.
  claim if succeeds {
    every range in ranges {
      every address: Int {
        if range.covers(address) { result.find(address) == range.zone }
      }
    }
  }

  claim if succeeds {
    every address: Int {
      if every range in ranges { not range.covers(address) } { result.find(address) is none }
    }
  }

  claim never panics
  claim terminates

  order = address_order(ranges)
  with_pages(ranges, order, ranges.size / ranges_per_page) else without_pages(ranges, order)
}

// Builds an amended or renumbered map afresh, so that no change leaves anything behind to slow a
// lookup.
fn from_listing(listing: [AddressRange]) -> ZoneMap {
  proved require is_listing(listing)
  claim every address: Int { result.find(address) == listed_zone(listing, address) }
  claim never panics
  claim terminates

  ZoneMap.new(listing) catch Refusal(_) { panic("a listing had a backward range or an overlap") }
}

// Returns none if the ranges don't fit in that many pages, or there are more zones than labels.
fn with_pages(ranges: [AddressRange], order: [Int], max_pages: Size) -> ZoneMap? {
  proved require is_address_order(order, ranges) and max_pages <= page_count_limit
  claim if result is some(map) { map.describes(ranges) }
  claim never panics

  var writer = PageWriter.new(max_pages), labeler = Labeler.new(ranges)
  spec var start = Int.min_value()
  each_stretch(ranges, order, (end, zone) => {
    invariant writer.is_valid() and writer.next_address() == start
    invariant has_right_labels(writer, labeler.legend(), ranges)

    // The legend stays the kind that was chosen to suit all of these zones.
    invariant labeler.is_valid() and every range in ranges { labeler.can_encode(range.zone) }

    // Each stretch starts where the last one ended, and its addresses all have this zone.
    prove is_stretch(start, end, zone, ranges)
    label = labeler.encode(zone)
    writer.add(end, label)
    spec start = end + 1
  }) catch NoRoom(_) {
    return none
  }

  (pages, page_ends) = writer.finish()
  ZoneMap { tree: SearchTree.new(page_ends), below: :pages(pages, labeler.legend()) }
}

fn without_pages(ranges: [AddressRange], order: [Int]) -> ZoneMap {
  proved require is_address_order(order, ranges)
  claim result.describes(ranges)

  Stretches { ends, zones } = Stretches.of(ranges, order)
  ZoneMap { tree: SearchTree.new(ends), below: :stretches(zones) }
}

// Each address that has a label has one that stands for its zone.
spec fn has_right_labels(writer: PageWriter, legend: Legend, ranges: [AddressRange]) -> Bool {
  opaque
  every address: Int {
    if address < writer.next_address() {
      legend.has(writer.label_at(address))
        and is_zone_of(legend.meaning_of(writer.label_at(address)), address, ranges)
    }
  }
}
