// Searches a map for an address's zone, or for the end of its stretch.
part of zones

// The number of searches that `find_all` runs together. Timing showed 64 to be slower, and 512 no
// faster.
const group_size = 256

// Fewer addresses than this are quicker to look up one at a time.
const min_group_size = 8

// Returns the zone of the range that covers the address, or none if no range does.
pub simd fn ZoneMap.find(self, address: Int) -> Zone? {
  claim result == @answer_at(address)
  claim never panics
  claim terminates
  claim never allocates

  rank = @tree.rank(address)
  match @below {
    :pages(pages, legend) => legend.decode(pages.label_for(rank, address))
    :stretches(zones) => zones[rank]
  }
}

// Returns what `find` would for each address, in the same order. On a long list it's faster.
pub simd fn ZoneMap.find_all(self, addresses: [Int]) -> List<Zone?> {
  claim result.size == addresses.size
  claim every i, address in addresses { result[i] == @find(address) }
  claim never panics
  claim terminates

  if addresses.size < min_group_size { return addresses.map(address => @find(address)) }

  var found = List<Zone?>.filled(addresses.size, none), scratch = [0; group_size]
  for start in 0..addresses.size by group_size {
    // The earlier groups have their answers.
    invariant every i in 0..min(start, addresses.size) { found[i] == @answer_at(addresses[i]) }

    group = addresses[start..].first_items(group_size)
    edit answers = found[start..start + group.size]
    edit at = scratch[..group.size]
    next_group = addresses[start + group.size..]
    @tree.rank_each(group, edit at)
    match @below {
      :pages(pages, legend) => {
        for i, address in group {
          next_group.prefetch(i)
          at[i] = pages.leaf_for(at[i], address)
        }

        for i, address in group {
          answers[i] = legend.decode(pages.search_leaf(at[i], address))
        }
      }
      :stretches(zones) => {
        for i, rank in at {
          next_group.prefetch(i)
          answers[i] = zones[rank]
        }
      }
    }
  }

  found
}

// Returns the last address of the stretch that this one is in, or of its page if that comes first.
// A map keeps no copy of its ranges, which would slow its building, so it's read by this.
simd fn ZoneMap.stretch_end(self, address: Int) -> Int {
  claim address <= result
  claim every other: Int {
    if address <= other <= result { @answer_at(other) == @answer_at(address) }
  }

  claim never panics
  claim terminates

  rank = @tree.rank(address)
  match @below {
    :pages(pages, _) => pages.stretch_end(rank, @tree.key(rank), address)
    :stretches(_) => @tree.key(rank)
  }
}
