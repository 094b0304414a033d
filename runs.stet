// Gathers stretches of addresses, from the lowest up, into runs that are as long as they can be.
import ./ranges { AddressRange, Zone }

// The addresses from `first` to `last`, both included, had one answer and now have another.
pub data Difference { first: Int, last: Int, before: Zone?, after: Zone? }

// Adds a stretch above those in a listing. A gap is left out.
pub fn add_to_listing(edit listing: List<AddressRange>, first: Int, last: Int, answer: Zone?) {
  zone = answer else return
  if edit listing.last() is some(top) and top.last + 1 == first and top.zone == zone {
    top.last = last
  } else {
    listing.push(AddressRange { first, last, zone })
  }
}

// Adds a stretch above those in a comparison, unless its two answers are the same.
pub fn add_to_comparison(edit runs: List<Difference>, next: Difference) {
  if next.before == next.after { return }

  if edit runs.last() is some(top) and continues(top, next) {
    top.last = next.last
  } else {
    runs.push(next)
  }
}

fn continues(lower: Difference, upper: Difference) -> Bool {
  lower.last + 1 == upper.first and lower.before == upper.before and lower.after == upper.after
}
