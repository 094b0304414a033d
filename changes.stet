// The changes that amend a map, what can be wrong with them, and the check that no address is in
// two of them.
import ./ranges { Zone }

// A change covers the addresses from `first` to `last`, both included.
pub data Change { first: Int, last: Int, action: Action }

pub type Action =
  | open(Zone)  // Gives them all this zone. None may have a zone yet.
  | move(Zone)  // Puts those that have a zone into this one.
  | withdraw    // Leaves them all with no zone.

// An address, and the index of another change that covers it.
pub data SharedAddress { address: Int, other_index: Int }

pub data ZonedAddress { address: Int, zone: Zone }

// A faulty change gets the first of these that applies.
pub type Reason =
  | backward                // It ends before it starts, and so covers no address.
  | shared(SharedAddress)   // This is the lowest address that it shares with another change.
  | has_zone(ZonedAddress)  // It opens addresses, and this is the lowest of them that has a zone.
  | no_zone                 // It moves or withdraws addresses, and none of them has a zone.

// A faulty change, by its index in the list that the caller gave.
pub data Fault { index: Int, reason: Reason }

// It has every faulty change once, in list order.
pub data AmendRefusal { faults: List<Fault> }

Fault is Shown {
  fn text(self) -> Text {
    match @reason {
      :backward => "change {@index} ends before it starts"
      :shared(at) => "change {@index} shares address {at.address} with change {at.other_index}"
      :has_zone(at) => "change {@index} opens address {at.address}, which is in zone {at.zone}"
      :no_zone => "change {@index} has no address with a zone"
    }
  }
}

AmendRefusal is Shown {
  fn text(self) -> Text { @faults.map(fault => "{fault}").join("\n") }
}

// Returns the indexes of the changes that cover any address, in order of their first addresses.
pub fn change_order(changes: [Change]) -> List<Int> {
  claim is_change_order(result, changes)
  claim never panics

  var order = List<Int>()
  for index, change in changes {
    invariant every j in 0..order.size {
      every i in 0..j { order[i] < order[j] }
    }

    if change.first <= change.last { order.push(index) }
  }

  order.sort_by_int(index => changes[index].first)
  order
}

// Returns the lowest address that each change shares with another, or none if it shares none.
pub fn shared_addresses(changes: [Change], order: [Int]) -> List<SharedAddress?> {
  proved require is_change_order(order, changes)
  claim result.size == changes.size
  claim every index in order { is_sharing_of(result[index], index, changes) }
  claim never panics

  var found = List<SharedAddress?>.filled(changes.size, none)

  // Of the changes so far, this one ends highest. If any of them reaches the next, it does.
  var farthest: Int? = none
  for i, index in order {
    // The earlier changes have their answers, and the rest have none yet.
    invariant every j in 0..i { is_sharing_of(found[order[j]], order[j], changes) }
    invariant every j in i..order.size { found[order[j]] is none }
    invariant (farthest is none) == (i == 0)
    invariant if farthest is some(earlier) {
      (any j in 0..i { order[j] == earlier })
        and every j in 0..i { changes[order[j]].last <= changes[earlier].last }
    }

    change = changes[index]
    if farthest is some(earlier) and change.first <= changes[earlier].last {
      found[index] = SharedAddress { address: change.first, other_index: earlier }
    } else if order.get(i + 1) is some(next) and changes[next].first <= change.last {
      found[index] = SharedAddress { address: changes[next].first, other_index: next }
    }

    if not (farthest is some(earlier) and change.last <= changes[earlier].last) { farthest = index }
  }

  found
}

pub spec fn Change.covers(self, address: Int) -> Bool { @first <= address <= @last }

// An older name for `covers`, which callers' claims may use.
pub spec fn Change.names(self, address: Int) -> Bool { @covers(address) }

// It has the index of each change that isn't backward once, and their first addresses never fall.
pub spec fn is_change_order(order: [Int], changes: [Change]) -> Bool {
  (every index in order {
    0 <= index < changes.size and changes[index].first <= changes[index].last
  })
    and (every index, change in changes { change.last < change.first or order.has(index) })
    and every j in 0..order.size {
      every i in 0..j {
        order[i] != order[j] and changes[order[i]].first <= changes[order[j]].first
      }
    }
}

// It's the lowest address that this change shares with another, or none if it shares none.
pub spec fn is_sharing_of(sharing: SharedAddress?, index: Int, changes: [Change]) -> Bool {
  0 <= index < changes.size and match sharing {
    some(at) => {
      0 <= at.other_index < changes.size
        and at.other_index != index
        and changes[index].covers(at.address)
        and changes[at.other_index].covers(at.address)
        and is_alone_below(at.address, index, changes)
    }
    none => is_alone_below(changes[index].last + 1, index, changes)
  }
}

// No other change covers an address of this one that's below `limit`.
pub spec fn is_alone_below(limit: Int, index: Int, changes: [Change]) -> Bool {
  0 <= index < changes.size and every other_index, other in changes {
    every address: Int {
      if other_index != index and other.covers(address) and changes[index].covers(address) {
        limit <= address
      }
    }
  }
}
