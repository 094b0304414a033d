// The short forms that the tests of several modules share.
import ./changes { Change }
import ./ranges { AddressRange, Zone }

pub const lowest = Int.min_value()
pub const highest = Int.max_value()

pub fn span(first: Int, last: Int, zone: Zone = 1) -> AddressRange {
  AddressRange { first, last, zone }
}

pub fn opening(first: Int, last: Int, zone: Zone) -> Change {
  Change { first, last, action: :open(zone) }
}

pub fn moving(first: Int, last: Int, zone: Zone) -> Change {
  Change { first, last, action: :move(zone) }
}

pub fn withdrawing(first: Int, last: Int) -> Change { Change { first, last, action: :withdraw } }

// Returns what the call is refused with. The test fails if it's accepted.
pub fn refusal_of<T: Owned, E>(call: fn() -> T fails E) -> E {
  _ = call() catch refusal { return refusal }
  panic("the call was accepted")
}
