import ./helpers { highest, lowest, refusal_of, span, withdrawing }

test "a renumbering moves just what's in the block, and the old map keeps its answers" {
  a = sample_map()
  b = a.renumber(240, 309, 1000)
  expect b.list() == [
    span(100, 239, 7),
    span(310, 349, 2),
    span(350, 399, 0),
    span(1240, 1249, 7),
    span(1300, 1309, 2),
  ]

  expect b.find_all([245, 1275, 1309]) == [none, none, 2]
  expect a.find(245) == 7
  expect b.renumber(1240, 1309, -1000).list() == a.list()
  expect b.amend([withdrawing(0, 1299)]).list() == [span(1300, 1309, 2)]
}

test "a block may reuse its own old numbers" {
  a = sample_map()
  b = a.renumber(300, 399, 20)
  expect b.list() == [span(100, 249, 7), span(320, 369, 2), span(370, 419, 0)]
  expect a.compare(b) == [run(300, 319, 2, none), run(350, 369, 0, 2), run(400, 419, none, 0)]
  expect a.renumber(150, 320, 0).list() == a.list()
}

test "a block may take in every address, since its gaps carry nothing with them" {
  expect sample_map().renumber(lowest, highest, -200).list()
    == [span(-100, 49, 7), span(100, 149, 2), span(150, 199, 0)]
}

test "a renumbered range joins one that it touches and that has its zone" {
  expect sample_map().renumber(200, 249, -150).list()
    == [span(50, 199, 7), span(300, 349, 2), span(350, 399, 0)]
}

test "a range stays as it is when one of the block's gaps lands on it" {
  map = map_in_each_layout([span(0, 9, 1), span(20, 29, 2), span(110, 119, 3)])
  expect map.renumber(0, 29, 100).list()
    == [span(100, 109, 1), span(110, 119, 3), span(120, 129, 2)]
}

test "renumbering back takes along the ranges that the block's gaps landed on" {
  there = sample_map().renumber(0, 249, 300)
  expect there.list() == [span(300, 349, 2), span(350, 399, 0), span(400, 549, 7)]
  expect there.renumber(300, 549, -300).list()
    == [span(0, 49, 2), span(50, 99, 0), span(100, 249, 7)]
}

test "a block may take the place of a range that was withdrawn" {
  a = sample_map()
  b = a.amend([withdrawing(300, 349)]).renumber(200, 249, 100)
  expect b.list() == [span(100, 199, 7), span(300, 349, 7), span(350, 399, 0)]
  expect a.compare(b) == [run(200, 249, 7, none), run(300, 349, 2, 7)]
}

test "a block that's backward or has no zone is refused, wherever it would go" {
  offset = each(1000, 0, lowest, highest)
  a = sample_map()
  expect a.renumber(120, 110, offset) fails :backward
  expect a.renumber(250, 299, offset) fails :no_zone
}

test "a range may go to either end of the line, and no farther" {
  a = sample_map()
  expect a.renumber(350, 399, highest - 399).list()
    == [span(100, 249, 7), span(300, 349, 2), span(highest - 49, highest, 0)]
  expect a.renumber(350, 399, highest - 398) fails :above_highest

  map = ZoneMap.new([span(-1, highest, 1)])
  expect map.renumber(0, 9, lowest).list()
    == [span(lowest, lowest + 9, 1), span(-1, -1, 1), span(10, highest, 1)]
  expect map.renumber(-1, 9, lowest) fails :below_lowest
}

fn landing(address: Int, moved: AddressRange, staying: AddressRange) -> RenumberRefusal {
  :overlap(Landing { address, moved, staying })
}

test "a range may not land on one that stays, even if they have the same zone" {
  a = sample_map()
  expect refusal_of(() => a.renumber(200, 249, 51))
    == landing(300, span(251, 300, 7), span(300, 349, 2))
  expect refusal_of(() => a.renumber(200, 249, 120))
    == landing(320, span(320, 369, 7), span(300, 349, 2))
  expect refusal_of(() => a.renumber(200, 249, -1))
    == landing(199, span(199, 248, 7), span(100, 199, 7))
}

test "a block may not land on the rest of the range that it was cut from" {
  a = sample_map()
  expect "{refusal_of(() => a.renumber(100, 149, 10))}"
    == "a renumbered range (110 to 159, zone 7) and one that stays (150 to 249, zone 7) would both cover address 150"
}

test "going off the line is reported before landing on a range" {
  full = ZoneMap.new([span(lowest, highest, 1)])
  expect full.renumber(0, 9, highest - 5) fails :above_highest
  expect full.renumber(-5, 9, lowest) fails :below_lowest
}

test "a refused renumbering prints as one line" {
  a = sample_map()
  expect "{refusal_of(() => a.renumber(120, 110, 1000))}" == "the block ends before it starts"
  expect "{refusal_of(() => a.renumber(250, 299, 1000))}" == "the block has no address with a zone"
  expect "{RenumberRefusal.below_lowest}"
    == "an address with a zone would go below the lowest possible address"
  expect "{refusal_of(() => a.renumber(350, 399, highest))}"
    == "an address with a zone would go above the highest possible address"
  expect "{refusal_of(() => a.renumber(200, 249, 60))}"
    == "a renumbered range (260 to 309, zone 7) and one that stays (300 to 349, zone 2) would both cover address 300"
}

type Outcome = renumbered(List<AddressRange>) | refused(RenumberRefusal)

// The plain version of `renumber`. It takes and gives a range for each address that has a zone.
fn plainly_renumbered(singles: [AddressRange], first: Int, last: Int, offset: Int) -> Outcome {
  if last < first { return :refused(:backward) }

  var moved = List<AddressRange>(), staying = List<AddressRange>()
  for single in singles {
    if not (first <= single.first <= last) {
      staying.push(single)
    } else if single.first.checked_add(offset) is some(address) {
      moved.push(span(address, address, single.zone))
    } else {
      return :refused(if offset < 0 { :below_lowest } else { :above_highest })
    }
  }

  if moved.is_empty() { return :refused(:no_zone) }

  for address in moved.map(single => single.first) {
    if range_at(address, moved) is some(a) and range_at(address, staying) is some(b) {
      return :refused(landing(address, a, b))
    }
  }

  :renumbered((moved + staying).sorted_by(single => single.first))
}

fn range_at(address: Int, singles: [AddressRange]) -> AddressRange? {
  joined(singles).first_where(range => range.first <= address <= range.last)
}

// These take a block within its model, just out of it, or to the far end of the line.
const model_offsets = List.filled_by(2 * model_size + 1, i => i - model_size)
  + [lowest, lowest + 4, highest - 4, highest]

test "a renumbering agrees with a model of each address" (model: Model, from: u8, to: u8) {
  for start in model_starts {
    singles = single_addresses(start, model.map(answer => answer.zone))
    first = start + from % model_size
    last = start + to % model_size
    for map in all_layouts(singles) {
      for offset in model_offsets {
        match plainly_renumbered(singles, first, last, offset) {
          :renumbered(after) => expect map.renumber(first, last, offset).list() == joined(after)
          :refused(refusal) => expect refusal_of(() => map.renumber(first, last, offset)) == refusal
        }
      }
    }
  }
}

test "a hundred thousand ranges are renumbered, and laid out as if built from their listing" {
  set_time_limit(120s)
  ranges = full_size_ranges()
  map = ZoneMap.new(ranges)
  renumbered = map.renumber(10_000_000_000, 10_009_999_999, 25)
  expected = ranges.map(range => span(range.first + 25, range.first + 74, range.zone))
  expect renumbered.list() == expected
  expect map.compare(renumbered).size == 200_000
  expect renumbered.below == ZoneMap.new(expected).below
}

test "forty distant ranges cost a large map its pages, and it still has the right answers" {
  set_time_limit(120s)
  start = full_size_start
  original = ZoneMap.new(full_size_ranges())
  var map = original
  for k in 1..=40 {
    map = map.renumber(start + 100 * k, start + 100 * k + 49, k * start)
  }

  expect original.below is :pages(_, _) and map.below is :stretches(_)
  expect map.find_all([start + 100, start + 4100, 2 * start + 100]) == [none, 41, 1]
  expect map.find_all([41 * start + 4049, 41 * start + 4050]) == [40, none]
  expect original.compare(map).size == 80
}
