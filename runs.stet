// Gathers stretches of addresses, from the lowest up, into runs that are as long as they can be.
import ./ranges { AddressRange, Zone }

// Adds a stretch above those in a listing. A gap is left out.
pub fn add_to_listing(edit listing: List<AddressRange>, first: Int, last: Int, answer: Zone?) {
  zone = answer else return
  if edit listing.last() is some(top) and top.last + 1 == first and top.zone == zone {
    top.last = last
  } else {
    listing.push(AddressRange { first, last, zone })
  }
}
