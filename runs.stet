// Gathers stretches of addresses, from the lowest up, into runs that are as long as they can be.
import ./ranges { AddressRange, Zone }
import ./stretches { is_zone_of }

// The addresses from `first` to `last`, both included, had one answer and now have another.
pub data Difference { first: Int, last: Int, before: Zone?, after: Zone? }

// Adds a stretch above those in a listing. A gap is left out.
pub fn add_to_listing(edit listing: List<AddressRange>, first: Int, last: Int, answer: Zone?) {
  proved require is_listing(listing) and first <= last
  proved require every range in listing { range.last < first }
  claim is_listing(listing) and every range in listing { range.last <= last }
  claim every address: Int {
    listed_zone(listing, address)
      == if first <= address <= last { answer } else { listed_zone(old listing, address) }
  }

  claim never panics

  zone = answer else return
  if edit listing.last() is some(top) and top.last + 1 == first and top.zone == zone {
    top.last = last
  } else {
    listing.push(AddressRange { first, last, zone })
  }
}

// Adds a stretch above those in a comparison, unless its two answers are the same.
pub fn add_to_comparison(edit runs: List<Difference>, next: Difference) {
  proved require is_comparison(runs) and next.first <= next.last
  proved require every run in runs { run.last < next.first }
  claim is_comparison(runs) and every run in runs { run.last <= next.last }
  claim every address: Int {
    if has_address(old runs, address) or (next.covers(address) and next.before != next.after) {
      has_address(runs, address)
    }
  }

  claim never panics

  if next.before == next.after { return }

  if edit runs.last() is some(top) and continues(top, next) {
    top.last = next.last
  } else {
    runs.push(next)
  }
}

fn continues(lower: Difference, upper: Difference) -> Bool {
  lower.last + 1 == upper.first and lower.before == upper.before and lower.after == upper.after
}

// The ranges are in address order and sound, and no two that touch have the same zone.
pub spec fn is_listing(ranges: [AddressRange]) -> Bool {
  (every range in ranges { range.first <= range.last })
    and (every j in 0..ranges.size {
      every i in 0..j { ranges[i].last < ranges[j].first }
    })
    and every i in 1..ranges.size {
      ranges[i - 1].last + 1 < ranges[i].first or ranges[i - 1].zone != ranges[i].zone
    }
}

// The zone of the last range that covers the address.
pub spec fn listed_zone(ranges: [AddressRange], address: Int) -> Zone? {
  claim is_zone_of(result, address, ranges)

  top = try ranges.last()
  if top.covers(address) { top.zone } else { listed_zone(ranges[..ranges.size - 1], address) }
}

pub spec fn Difference.covers(self, address: Int) -> Bool { @first <= address <= @last }

// An older name for `covers`, which callers' claims may use.
pub spec fn Difference.holds(self, address: Int) -> Bool { @covers(address) }

// The runs are in address order and share no address. Each has two different answers, and no two
// that touch have the same two.
pub spec fn is_comparison(runs: [Difference]) -> Bool {
  (every run in runs { run.first <= run.last and run.before != run.after })
    and (every j in 0..runs.size {
      every i in 0..j { runs[i].last < runs[j].first }
    })
    and every i in 1..runs.size {
      runs[i - 1].last + 1 < runs[i].first
        or runs[i - 1].before != runs[i].before
        or runs[i - 1].after != runs[i].after
    }
}

pub spec fn has_address(runs: [Difference], address: Int) -> Bool {
  claim result == any run in runs { run.covers(address) }

  top = runs.last() else return false
  top.covers(address) or has_address(runs[..runs.size - 1], address)
}

// Two listings that give the same answers end with the same range, and so on down.
pub proof fn listings_are_unique(a: [AddressRange], b: [AddressRange]) {
  require is_listing(a), is_listing(b)
  require every address: Int { listed_zone(a, address) == listed_zone(b, address) }
  decreases a.size
  claim a == b

  if a.last() is some(top) { prove listed_zone(a, top.last) == top.zone }
  if b.last() is some(top) { prove listed_zone(b, top.last) == top.zone }
  if a.last() is some(x) and b.last() is some(y) {
    if x.first < y.first {
      prove listed_zone(a, y.first - 1) == x.zone and listed_zone(b, y.first - 1) != y.zone
    }

    if y.first < x.first {
      prove listed_zone(b, x.first - 1) == y.zone and listed_zone(a, x.first - 1) != x.zone
    }

    listings_are_unique(a[..a.size - 1], b[..b.size - 1])
  }
}
