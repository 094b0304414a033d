// Compares the optimized build's answers with a plain binary search's, where vector instructions
// are likeliest to differ from the source: at the addresses where a 32-bit or 64-bit key changes
// its sign, and at both ends of the line. test/full_size.sh runs it.
import random
import zones { AddressRange, Zone, ZoneMap }
import ./plain { binary_search }

const lowest = Int.min_value()
const highest = Int.max_value()

// A map's ranges lie on both sides of one of these, or else end at it.
const middles = [lowest, -(1 << 31), 0, 1 << 31, 1 << 41, highest]

// These give trees from two levels up, and maps with few pages and with many.
const counts = [0, 1, 30, 1000, 20_000, 200_000]

// Ranges that are packed together, that cross many blocks, and that are too far apart for pages.
const spacings = [3, 1 << 20, 1 << 40]

// Zones are counted from one of these, so they're either labels or too large for that.
const first_zones = [0, (1 << 32) - zone_count]
const zone_count = 5000

// `find_all` takes a short list one address at a time, and a long one in groups.
const list_sizes = [0, 1, 7, 8, 9, 255, 256, 257]

data Shape { middle: Int, count: Int, spacing: Int, first_zone: Int }

// Returns sorted ranges. About half have a gap before them, though the first never does.
fn made_up_ranges(shape: Shape, edit rng: random.Rng) -> List<AddressRange> {
  Shape { middle, count, spacing, first_zone } = shape
  width = max(count * spacing, 1)
  start = middle.saturating_sub(width / 2).clamp(lowest, highest - (width - 1))
  List.filled_by(count, i => {
    gap = if i == 0 { 0 } else { rng.below(2) * rng.below(spacing) }
    AddressRange {
      first: start + i * spacing + gap,
      last: start + i * spacing + (spacing - 1),
      zone: Zone(first_zone + i % zone_count),
    }
  })
}

// Returns the addresses at and beside each range's ends, and some with the same low 32 bits. Those
// that would be off one end of the line come round to the other.
fn telling_addresses(ranges: [AddressRange]) -> List<Int> {
  var addresses = copy middles[..]
  for range in ranges {
    addresses.extend([range.first -% 1, range.first, range.last, range.last +% 1])
    addresses.extend([range.first -% (1 << 32), range.last +% (1 << 32)])
  }

  addresses
}

fn agrees(shape: Shape, edit rng: random.Rng) -> Bool {
  sorted = made_up_ranges(shape, edit rng)
  var shuffled = copy sorted
  rng.shuffle(edit shuffled)
  map = ZoneMap.new(shuffled)

  addresses = telling_addresses(sorted)
  expected = addresses.map(address => binary_search(sorted, address))
  addresses.map(address => map.find(address)) == expected
    and map.find_all(addresses) == expected
    and list_sizes.all(
      size => map.find_all(addresses.first_items(size)) == expected.first_items(size)
    )
}

fn main() -> u8 {
  var rng = random.new(1)
  for middle in middles {
    for count in counts {
      for spacing in spacings {
        for first_zone in first_zones {
          shape = Shape { middle, count, spacing, first_zone }
          if not agrees(shape, edit rng) {
            Log.line("an answer differs from the binary search's for {shape}")
            return 1
          }
        }
      }
    }
  }

  Console.print("the answers agree at every edge")
  0
}
