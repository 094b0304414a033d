// Moves the ranges in a block of addresses to new numbers.
part of zones

// A renumbering is refused for the first of these that applies.
pub type RenumberRefusal =
  | backward          // The block ends before it starts.
  | no_zone           // None of its addresses has a zone.
  | below_lowest      // One that has a zone would go below the lowest possible address.
  | above_highest     // One that has a zone would go above the highest.
  | overlap(Landing)  // One that has a zone would land on one outside the block that has a zone.

// The lowest address that two ranges would share. `moved` is the part of one that's in the block,
// at its new numbers, and `staying` is the part of one that's below or above the block.
pub data Landing { address: Int, moved: AddressRange, staying: AddressRange }

RenumberRefusal is Shown {
  fn text(self) -> Text {
    match self {
      :backward => "the block ends before it starts"
      :no_zone => "the block has no address with a zone"
      :below_lowest => "an address with a zone would go below the lowest possible address"
      :above_highest => "an address with a zone would go above the highest possible address"
      :overlap(Landing { address, moved, staying }) => {
        "a renumbered range ({moved.first} to {moved.last}, zone {moved.zone})"
          + " and one that stays ({staying.first} to {staying.last}, zone {staying.zone})"
          + " would both cover address {address}"
      }
    }
  }
}

// Returns a new map in which each address from `first` to `last` that has a zone has gone, with its
// zone, to its old number plus the offset. The block may reuse its own numbers, but none of its
// ranges may land on one that stays, even if they have the same zone.
pub fn ZoneMap.renumber(self, first: Int, last: Int, offset: Int) -> ZoneMap fails RenumberRefusal {
  if last < first { fail :backward }

  block = @list_between(first, last)
  if block.is_empty() { fail :no_zone }

  moved = shifted(block, offset)
  staying = @list_outside(first, last)

  // It's built afresh, so no renumbering leaves anything behind to slow a lookup.
  ZoneMap.new(merged(moved, staying)) catch Refusal(_) { panic("a listing is sound") }
}

// Returns a listing at its new numbers, unless any of them isn't a possible address.
fn shifted(listing: [AddressRange], offset: Int) -> List<AddressRange> fails RenumberRefusal {
  if listing.any(range => i128(range.first) + offset < Int.min_value()) { fail :below_lowest }
  if listing.any(range => i128(range.last) + offset > Int.max_value()) { fail :above_highest }

  listing.map(range => AddressRange {
    ..range,
    first: range.first + offset,
    last: range.last + offset,
  })
}

// Lists the addresses below `first` and above `last`.
fn ZoneMap.list_outside(self, first: Int, last: Int) -> List<AddressRange> {
  proved require first <= last

  var listing = List<AddressRange>()
  if Int.min_value() < first { listing.append(@list_between(Int.min_value(), first - 1)) }
  if last < Int.max_value() { listing.append(@list_between(last + 1, Int.max_value())) }
  listing
}

// Makes one listing of two, or refuses them at the lowest address that they share.
fn merged(moved: [AddressRange], staying: [AddressRange]) -> List<AddressRange>
    fails RenumberRefusal {
  var listing = List<AddressRange>(), i = 0, j = 0
  while i < moved.size or j < staying.size {
    if j == staying.size or (i < moved.size and moved[i].last < staying[j].first) {
      add_to_listing(edit listing, moved[i].first, moved[i].last, moved[i].zone)
      i += 1
    } else if i == moved.size or staying[j].last < moved[i].first {
      add_to_listing(edit listing, staying[j].first, staying[j].last, staying[j].zone)
      j += 1
    } else {
      address = max(moved[i].first, staying[j].first)
      fail :overlap(Landing { address, moved: moved[i], staying: staying[j] })
    }
  }

  listing
}
