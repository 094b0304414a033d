// Gives the ranges in a block of addresses new numbers.
part of zones

// A renumbering is refused for the first of these that applies.
pub type RenumberRefusal =
  | backward          // The block ends before it starts.
  | no_zone           // None of its addresses has a zone.
  | below_lowest      // One that has a zone would go below the lowest possible address.
  | above_highest     // One that has a zone would go above the highest.
  | overlap(Landing)  // One that has a zone would land on one outside the block that has a zone.

// The lowest address that two ranges would share. `moved` is the part of one that's in the block,
// at its new numbers, and `staying` is the part of one that's below or above the block.
pub data Landing { address: Int, moved: AddressRange, staying: AddressRange }

RenumberRefusal is Shown {
  fn text(self) -> Text {
    match self {
      :backward => "the block ends before it starts"
      :no_zone => "the block has no address with a zone"
      :below_lowest => "an address with a zone would go below the lowest possible address"
      :above_highest => "an address with a zone would go above the highest possible address"
      :overlap(Landing { address, moved, staying }) => {
        "a renumbered range ({range_text(moved)})"
          + " and one that stays ({range_text(staying)})"
          + " would both cover address {address}"
      }
    }
  }
}

// Returns a new map in which each address from `first` to `last` that has a zone has gone, with its
// zone, to its old number plus the offset. The block may reuse its own numbers, but none of its
// ranges may land on one that stays, even if they have the same zone.
pub fn ZoneMap.renumber(self, first: Int, last: Int, offset: Int) -> ZoneMap fails RenumberRefusal {
  claim (fails RenumberRefusal.backward) == (last < first)
  claim (fails RenumberRefusal.no_zone) == (first <= last and @is_gap(first, last))
  claim (fails RenumberRefusal.below_lowest) == any address: Int {
    @is_renumbered(address, first, last) and address + offset < Int.min_value()
  }

  claim (fails RenumberRefusal.above_highest) == any address: Int {
    @is_renumbered(address, first, last) and address + offset > Int.max_value()
  }

  // An overlap names two ranges that are really there, and the lowest address that any two share.
  claim if fails RenumberRefusal.overlap(at) {
    at.moved.covers(at.address) and at.staying.covers(at.address)
  }

  claim if fails RenumberRefusal.overlap(at) {
    every address: Int {
      if at.moved.covers(address) {
        @is_renumbered(address - offset, first, last)
          and @answer_at(address - offset) == at.moved.zone
      }
    }
  }

  claim if fails RenumberRefusal.overlap(at) {
    every address: Int {
      if at.staying.covers(address) {
        @stays(address, first, last) and @answer_at(address) == at.staying.zone
      }
    }
  }

  claim if fails RenumberRefusal.overlap(at) {
    every address: Int {
      if @stays(address, first, last) and @is_renumbered(address - offset, first, last) {
        at.address <= address
      }
    }
  }

  // Each address of the block that had a zone has that zone at its new number.
  claim if succeeds {
    every address: Int {
      if @is_renumbered(address, first, last) { result.find(address + offset) == @find(address) }
    }
  }

  // A street that wasn't renumbered never loses its zone, or has to share its number.
  claim if succeeds {
    every address: Int {
      if @stays(address, first, last) {
        result.find(address) == @find(address) and not @is_renumbered(address - offset, first, last)
      }
    }
  }

  // No other address has a zone.
  claim if succeeds {
    every address: Int {
      @stays(address, first, last)
        or @is_renumbered(address - offset, first, last)
        or result.find(address) is none
    }
  }

  claim never panics
  claim terminates

  if last < first { fail :backward }

  block = @list_between(first, last)
  if block.is_empty() { fail :no_zone }

  // Each range's ends have a zone, so they're the addresses that a refusal is about.
  prove every range in block {
    @is_renumbered(range.first, first, last) and @is_renumbered(range.last, first, last)
  } by {
    prove listed_zone(block, range.first) is not none and listed_zone(block, range.last) is not none
  }

  prove @is_renumbered(block[0].first, first, last)

  moved = shifted(block, offset)
  staying = @list_outside(first, last)
  from_listing(merged(moved, staying))
}

// Returns a listing at its new numbers, unless any of them isn't a possible address.
fn shifted(listing: [AddressRange], offset: Int) -> List<AddressRange> fails RenumberRefusal {
  proved require is_listing(listing)
  claim if succeeds { is_listing(result) }
  claim if succeeds {
    every address: Int {
      listed_zone(result, address) == listed_zone(listing, address - offset)
    }
  }

  if listing.any(range => i128(range.first) + offset < Int.min_value()) { fail :below_lowest }
  if listing.any(range => i128(range.last) + offset > Int.max_value()) { fail :above_highest }

  listing.map(range => AddressRange {
    ..range,
    first: range.first + offset,
    last: range.last + offset,
  })
}

// Lists the addresses below `first` and above `last`.
fn ZoneMap.list_outside(self, first: Int, last: Int) -> List<AddressRange> {
  proved require first <= last
  claim is_listing(result)
  claim every address: Int {
    listed_zone(result, address)
      == if first <= address <= last { none } else { @answer_at(address) }
  }

  var listing = List<AddressRange>()
  if Int.min_value() < first { listing.append(@list_between(Int.min_value(), first - 1)) }
  if last < Int.max_value() { listing.append(@list_between(last + 1, Int.max_value())) }
  listing
}

// Makes one listing of two, or refuses them at the lowest address that they share.
fn merged(moved: [AddressRange], staying: [AddressRange]) -> List<AddressRange>
    fails RenumberRefusal {
  proved require is_listing(moved) and is_listing(staying)
  claim succeeds or fails RenumberRefusal.overlap(_)
  claim if fails RenumberRefusal.overlap(at) {
    moved.has(at.moved)
      and staying.has(at.staying)
      and at.moved.covers(at.address)
      and at.staying.covers(at.address)
      and every address: Int {
        listed_zone(moved, address) is none
          or listed_zone(staying, address) is none
          or at.address <= address
      }
  }

  claim if succeeds { is_listing(result) and is_union(result, moved, staying) }
  claim never panics
  claim terminates

  var listing = List<AddressRange>(), i = 0, j = 0
  while i < moved.size or j < staying.size {
    invariant is_listing(listing) and is_union(listing, moved[..i], staying[..j])

    // What's done lies wholly below what's left.
    invariant every range in listing {
      (i == moved.size or range.last < moved[i].first)
        and (j == staying.size or range.last < staying[j].first)
    }

    decreases moved.size - i + staying.size - j

    if j == staying.size or (i < moved.size and moved[i].last < staying[j].first) {
      add_to_listing(edit listing, moved[i].first, moved[i].last, moved[i].zone)
      i += 1
    } else if i == moved.size or staying[j].last < moved[i].first {
      add_to_listing(edit listing, staying[j].first, staying[j].last, staying[j].zone)
      j += 1
    } else {
      address = max(moved[i].first, staying[j].first)
      fail :overlap(Landing { address, moved: moved[i], staying: staying[j] })
    }
  }

  listing
}

// The address has a zone, and is in the block.
spec fn ZoneMap.is_renumbered(self, address: Int, first: Int, last: Int) -> Bool {
  first <= address <= last and @answer_at(address) is not none
}

// The address has a zone, and is outside the block.
spec fn ZoneMap.stays(self, address: Int, first: Int, last: Int) -> Bool {
  (address < first or last < address) and @answer_at(address) is not none
}

// The two parts share no address, and the whole has just their zones.
spec fn is_union(whole: [AddressRange], a: [AddressRange], b: [AddressRange]) -> Bool {
  every address: Int {
    (listed_zone(a, address) is none and listed_zone(whole, address) == listed_zone(b, address))
      or (listed_zone(b, address) is none
        and listed_zone(whole, address) == listed_zone(a, address))
  }
}
