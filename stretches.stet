// Cuts the whole line of addresses into stretches, each of which is a range or a gap. A lookup then
// only has to find its stretch, with no test of whether the address is covered, which the processor
// would often mispredict.
import ./ranges { AddressRange, Zone, covers, is_address_order }

// Stretch i runs from just after `ends[i - 1]` up to and including `ends[i]`. A gap has no zone.
pub data Stretches { ends: List<Int>, zones: List<Zone?> }

pub fn Stretches.of(ranges: [AddressRange], order: [Int]) -> Stretches {
  proved require is_address_order(order, ranges)
  claim result.describes(ranges)
  claim result.ends.last() == Int.max_value()

  var ends = List<Int>(), zones = List<Zone?>()
  for index in order {
    range = ranges[index]
    next_address = if ends.last() is some(end) { end + 1 } else { Int.min_value() }
    if next_address < range.first {
      ends.push(range.first - 1)
      zones.push(none)
    }

    ends.push(range.last)
    zones.push(range.zone)
  }

  if ends.last() != Int.max_value() {
    ends.push(Int.max_value())
    zones.push(none)
  }

  Stretches { ends, zones }
}

// The stretches are in order, and each has the right zone for every address in it.
pub spec fn Stretches.describes(self, ranges: [AddressRange]) -> Bool {
  @zones.size == @ends.size
    and (every i in 1..@ends.size { @ends[i - 1] < @ends[i] })
    and every i in 0..@ends.size {
      every address: Int {
        if (i == 0 or @ends[i - 1] < address) and Int.min_value() <= address <= @ends[i] {
          is_zone_of(@zones[i], address, ranges)
        }
      }
    }
}

pub spec fn is_zone_of(answer: Zone?, address: Int, ranges: [AddressRange]) -> Bool {
  match answer {
    some(zone) => any range in ranges { covers(range, address) and range.zone == zone }
    none => every range in ranges { not covers(range, address) }
  }
}
