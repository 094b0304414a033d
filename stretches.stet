// Cuts the whole line of addresses into stretches, each of which is a range or a gap. A lookup then
// only has to find its stretch, with no test of whether the address is covered, which the processor
// would often mispredict.
import ./ranges { AddressRange, Zone, is_address_order }

// The ranges are read out of order, so each is fetched this many turns early.
const look_ahead = 16

// Stretch i runs from just after `ends[i - 1]` up to and including `ends[i]`. A gap has no zone.
pub data Stretches { ends: List<Int>, zones: List<Zone?> }

pub fn Stretches.of(ranges: [AddressRange], order: [Int]) -> Stretches {
  proved require is_address_order(order, ranges)
  claim result.describes(ranges)
  claim result.ends.last() == Int.max_value()
  claim never panics

  var ends = List<Int>(), zones = List<Zone?>()
  each_stretch(ranges, order, (end, zone) => {
    invariant Stretches { ends, zones }.describes(ranges)

    // Each stretch starts where the last one ended, and its addresses all have this zone.
    prove is_stretch(
      if ends.last() is some(last) { last + 1 } else { Int.min_value() },
      end,
      zone,
      ranges,
    )
    ends.push(end)
    zones.push(zone)
  })

  Stretches { ends, zones }
}

// Passes each stretch's last address and zone to `visit`, from the lowest stretch to the highest.
pub inline fn each_stretch<E>(ranges: [AddressRange], order: [Int], visit: fn(Int, Zone?) fails E)
    fails E {
  var next_address = Int.min_value()
  for i, index in order {
    if order.get(i + look_ahead) is some(later) { ranges.prefetch(later) }
    range = ranges[index]
    if next_address < range.first { visit(range.first - 1, none) }
    visit(range.last, range.zone)
    if range.last == Int.max_value() { return }
    next_address = range.last + 1
  }

  visit(Int.max_value(), none)
}

// Every address from `first` to `last` has this zone, or none.
pub spec fn is_stretch(first: Int, last: Int, zone: Zone?, ranges: [AddressRange]) -> Bool {
  opaque
  every address: Int {
    if first <= address <= last { is_zone_of(zone, address, ranges) }
  }
}

// The stretches are in order, and each has the right zone for every address in it.
pub spec fn Stretches.describes(self, ranges: [AddressRange]) -> Bool {
  @zones.size == @ends.size
    and (every i in 1..@ends.size { @ends[i - 1] < @ends[i] })
    and every i in 0..@ends.size {
      every address: Int {
        if (i == 0 or @ends[i - 1] < address) and Int.min_value() <= address <= @ends[i] {
          is_zone_of(@zones[i], address, ranges)
        }
      }
    }
}

pub spec fn is_zone_of(answer: Zone?, address: Int, ranges: [AddressRange]) -> Bool {
  match answer {
    some(zone) => any range in ranges { range.covers(address) and range.zone == zone }
    none => every range in ranges { not range.covers(address) }
  }
}
