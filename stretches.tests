import ./helpers { highest, lowest }

test "a gap gets a stretch of its own, and ranges that touch have none between them" {
  stretches = Stretches.of(
    [
      AddressRange { first: 10, last: 19, zone: 1 },
      AddressRange { first: 20, last: 20, zone: 2 },
      AddressRange { first: 22, last: 29, zone: 3 },
    ],
    [0, 1, 2],
  )

  expect stretches
    == Stretches { ends: [9, 19, 20, 21, 29, highest], zones: [none, 1, 2, none, 3, none] }
}

test "with no ranges, there's one gap" {
  expect Stretches.of([], []) == Stretches { ends: [highest], zones: [none] }
}

test "a range of every address leaves no gap" {
  everything = AddressRange { first: lowest, last: highest, zone: 4 }
  expect Stretches.of([everything], [0]) == Stretches { ends: [highest], zones: [4] }
}
