// Judges a list of changes against a map, and makes the map that they call for.
part of zones

// Returns a new map with all of these changes, or refuses the whole list if any of them is faulty.
// Each is judged against this map, so their order doesn't affect the new one.
pub fn ZoneMap.amend(self, changes: [Change]) -> ZoneMap fails AmendRefusal {
  order = change_order(changes)
  faults = @faults_in(changes, order)
  if not faults.is_empty() { fail AmendRefusal { faults } }

  // It's built afresh from its listing, so no amendment leaves anything behind to slow a lookup.
  ZoneMap.new(@listing_after(changes, order)) catch Refusal(_) { panic("a listing is sound") }
}

fn ZoneMap.faults_in(self, changes: [Change], order: [Int]) -> List<Fault> {
  sharing = shared_addresses(changes, order)
  var faults = List<Fault>()
  for index, change in changes {
    if @reason_against(change, sharing[index]) is some(reason) {
      faults.push(Fault { index, reason })
    }
  }

  faults
}

fn ZoneMap.reason_against(self, change: Change, sharing: SharedAddress?) -> Reason? {
  if change.last < change.first { return :backward }
  if sharing is some(at) { return :shared(at) }

  zoned = @lowest_zoned(change.first, change.last)
  match change.action {
    :open(_) => if zoned is some(at) { :has_zone(at) } else { none }
    :move(_) | :withdraw => if zoned is none { :no_zone } else { none }
  }
}

// Returns the lowest address from `first` to `last` that has a zone. It only has one gap to cross.
fn ZoneMap.lowest_zoned(self, first: Int, last: Int) -> ZonedAddress? {
  var address = first
  loop {
    if @find(address) is some(zone) { return ZonedAddress { address, zone } }

    end = @stretch_end(address)
    if last <= end { return none }
    address = end + 1
  }
}

// Returns the listing of the amended map. It goes up the line of addresses, and stops wherever a
// stretch ends, or a change starts or ends.
fn ZoneMap.listing_after(self, changes: [Change], order: [Int]) -> List<AddressRange> {
  var listing = List<AddressRange>(), first = Int.min_value(), done = 0
  loop {
    var last = @stretch_end(first), answer = @find(first)
    if order.get(done) is some(index) {
      change = changes[index]
      if first < change.first {
        last = min(last, change.first - 1)
      } else {
        last = min(last, change.last)
        answer = answer_after(change.action, answer)
        if last == change.last { done += 1 }
      }
    }

    add_to_listing(edit listing, first, last, answer)
    if last == Int.max_value() { return listing }
    first = last + 1
  }
}

fn answer_after(action: Action, before: Zone?) -> Zone? {
  match action {
    :open(zone) => zone
    :move(zone) => if before is none { none } else { zone }
    :withdraw => none
  }
}
