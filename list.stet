// Reads a map's table back out of it.
part of zones

// Returns the map's table in address order. Ranges that touch and have the same zone come back as
// one, so two maps with the same answers have the same listing.
pub fn ZoneMap.list(self) -> List<AddressRange> {
  claim is_listing(result)
  claim every address: Int { is_zone_of(@find(address), address, result) }
  claim never panics
  claim terminates

  @list_between(Int.min_value(), Int.max_value())
}

// Lists just the addresses from `low` to `high`, and cuts a range that crosses either of them.
fn ZoneMap.list_between(self, low: Int, high: Int) -> List<AddressRange> {
  proved require low <= high
  claim is_listing(result)
  claim every address: Int {
    listed_zone(result, address) == if low <= address <= high { @answer_at(address) } else { none }
  }

  claim never panics
  claim terminates

  var listing = List<AddressRange>(), first = low
  loop {
    invariant low <= first <= high
    invariant every address: Int {
      listed_zone(listing, address)
        == if low <= address < first { @answer_at(address) } else { none }
    }

    decreases high - first

    last = min(@stretch_end(first), high)
    add_to_listing(edit listing, first, last, @find(first))
    if last == high { return listing }
    first = last + 1
  }
}

// A listing is never refused, and the map that's built from it answers as the listed map does.
pub proof fn listing_builds_same_map(map: ZoneMap, address: Int) {
  require Int.min_value() <= address <= Int.max_value()
  claim ZoneMap.new(map.list()).find(address) == map.find(address)
}

pub proof fn same_answers_list_alike(a: ZoneMap, b: ZoneMap) {
  require every address: Int { a.find(address) == b.find(address) }
  claim a.list() == b.list()

  listings_are_unique(a.list(), b.list())
}
