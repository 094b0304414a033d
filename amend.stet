// Judges a list of changes against a map, and makes the map that they call for.
part of zones

// Returns a new map with all of these changes, or refuses the whole list if any of them is faulty.
// Each is judged against this map, so their order doesn't affect the new one.
pub fn ZoneMap.amend(self, changes: [Change]) -> ZoneMap fails AmendRefusal {
  claim succeeds == every index in 0..changes.size { @is_verdict(none, index, changes) }
  claim if fails AmendRefusal { faults } { @are_all_faults(faults, changes) }

  // An address that a change covers has just the answer that its change calls for.
  claim if succeeds {
    every change in changes {
      every address: Int {
        if change.covers(address) {
          match change.action {
            :open(zone) => result.find(address) == zone and @find(address) is none
            :move(zone) => if @find(address) is none {
              result.find(address) is none
            } else {
              result.find(address) == zone
            }
            :withdraw => result.find(address) is none
          }
        }
      }
    }
  }

  // Every other address keeps its answer.
  claim if succeeds {
    every address: Int {
      if every change in changes { not change.covers(address) } {
        result.find(address) == @find(address)
      }
    }
  }

  claim never panics
  claim terminates

  order = change_order(changes)
  faults = @faults_in(changes, order)
  if not faults.is_empty() { fail AmendRefusal { faults } }

  // No two changes share an address, so each lies wholly above those before it in this order.
  prove every j in 0..order.size {
    every i in 0..j { changes[order[i]].last < changes[order[j]].first }
  } by {
    prove not changes[order[i]].covers(changes[order[j]].first)
  }

  from_listing(@listing_after(changes, order))
}

fn ZoneMap.faults_in(self, changes: [Change], order: [Int]) -> List<Fault> {
  proved require is_change_order(order, changes)
  claim @are_all_faults(result, changes)
  claim never panics

  sharing = shared_addresses(changes, order)
  var faults = List<Fault>()
  for index, change in changes {
    invariant every fault in faults {
      fault.index < index and @is_verdict(fault.reason, fault.index, changes)
    }

    invariant every each in 0..index {
      @is_verdict(none, each, changes) or any fault in faults { fault.index == each }
    }

    if @reason_against(change, sharing[index]) is some(reason) {
      faults.push(Fault { index, reason })
    }
  }

  faults
}

fn ZoneMap.reason_against(self, change: Change, sharing: SharedAddress?) -> Reason? {
  if change.last < change.first { return :backward }
  if sharing is some(at) { return :shared(at) }

  zoned = @lowest_zoned(change.first, change.last)
  match change.action {
    :open(_) => if zoned is some(at) { :has_zone(at) } else { none }
    :move(_) | :withdraw => if zoned is none { :no_zone } else { none }
  }
}

// Returns the lowest address from `first` to `last` that has a zone. It only has one gap to cross.
fn ZoneMap.lowest_zoned(self, first: Int, last: Int) -> ZonedAddress? {
  proved require first <= last
  claim match result {
    some(at) => first <= at.address <= last
      and @answer_at(at.address) == at.zone
      and @is_gap(first, at.address - 1)
    none => @is_gap(first, last)
  }

  claim never panics
  claim terminates

  var address = first
  loop {
    // No address that it has passed has a zone.
    invariant first <= address <= last and @is_gap(first, address - 1)
    decreases last - address

    if @find(address) is some(zone) { return ZonedAddress { address, zone } }

    end = @stretch_end(address)
    if last <= end { return none }
    address = end + 1
  }
}

// Returns the listing of the amended map. It goes up the line of addresses, and stops wherever a
// stretch ends, or a change starts or ends.
fn ZoneMap.listing_after(self, changes: [Change], order: [Int]) -> List<AddressRange> {
  proved require is_change_order(order, changes)
  proved require every j in 0..order.size {
    every i in 0..j { changes[order[i]].last < changes[order[j]].first }
  }

  claim is_listing(result)
  claim every address: Int { @is_amended(listed_zone(result, address), address, changes) }
  claim never panics
  claim terminates

  var listing = List<AddressRange>(), first = Int.min_value(), done = 0
  loop {
    // The changes that are done are just those that end below this address.
    invariant every i in 0..order.size { (changes[order[i]].last < first) == (i < done) }
    invariant every address: Int {
      if address < first {
        @is_amended(listed_zone(listing, address), address, changes)
      } else {
        listed_zone(listing, address) is none
      }
    }

    decreases Int.max_value() - first

    var last = @stretch_end(first), answer = @find(first)
    if order.get(done) is some(index) {
      change = changes[index]
      if first < change.first {
        last = min(last, change.first - 1)
      } else {
        last = min(last, change.last)
        answer = answer_after(change.action, answer)
        if last == change.last { done += 1 }
      }
    }

    add_to_listing(edit listing, first, last, answer)
    if last == Int.max_value() { return listing }
    first = last + 1
  }
}

fn answer_after(action: Action, before: Zone?) -> Zone? {
  match action {
    :open(zone) => zone
    :move(zone) => if before is none { none } else { zone }
    :withdraw => none
  }
}

// No address from `first` to `last` has a zone.
spec fn ZoneMap.is_gap(self, first: Int, last: Int) -> Bool {
  every address: Int {
    if first <= address <= last { @answer_at(address) is none }
  }
}

// It's the first reason that applies to this change, or none if none does.
spec fn ZoneMap.is_verdict(self, verdict: Reason?, index: Int, changes: [Change]) -> Bool {
  opaque
  change = changes.get(index) else return false
  is_alone = change.first <= change.last and is_sharing_of(none, index, changes)
  opens = change.action is :open(_)
  match verdict {
    some(:backward) => change.last < change.first
    some(:shared(at)) => is_sharing_of(at, index, changes)
    some(:has_zone(at)) => {
      is_alone
        and opens
        and change.covers(at.address)
        and @answer_at(at.address) == at.zone
        and @is_gap(change.first, at.address - 1)
    }
    some(:no_zone) => is_alone and not opens and @is_gap(change.first, change.last)
    none => is_alone and opens == @is_gap(change.first, change.last)
  }
}

// They're every faulty change once, in list order, and each has the right reason.
spec fn ZoneMap.are_all_faults(self, faults: [Fault], changes: [Change]) -> Bool {
  (every fault in faults { @is_verdict(fault.reason, fault.index, changes) })
    and (every i in 1..faults.size { faults[i - 1].index < faults[i].index })
    and every index in 0..changes.size {
      @is_verdict(none, index, changes) or any fault in faults { fault.index == index }
    }
}

// It's the answer that the changes call for at this address.
spec fn ZoneMap.is_amended(self, answer: Zone?, address: Int, changes: [Change]) -> Bool {
  opaque
  (every change in changes {
    if change.covers(address) { answer == answer_after(change.action, @answer_at(address)) }
  }) and (answer == @answer_at(address) or any change in changes { change.covers(address) })
}
