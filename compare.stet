// Finds the addresses whose answers differ between two maps.
part of zones

// Returns the runs of addresses whose answers differ in the other map, in address order. Runs that
// touch and have the same two answers come back as one.
pub fn ZoneMap.compare(self, after: ZoneMap) -> List<Difference> {
  claim is_comparison(result)

  // Each run has the right two answers for all of its addresses.
  claim every run in result {
    every address: Int {
      if run.covers(address) {
        @find(address) == run.before and after.find(address) == run.after
      }
    }
  }

  // It covers every address whose answer differs, and no other.
  claim every address: Int {
    (@find(address) != after.find(address)) == any run in result { run.covers(address) }
  }

  claim never panics
  claim terminates

  var differences = List<Difference>(), first = Int.min_value()
  loop {
    invariant every run in differences {
      every address: Int {
        if run.covers(address) {
          @answer_at(address) == run.before and after.answer_at(address) == run.after
        }
      }
    }

    invariant every address: Int {
      if address < first and @answer_at(address) != after.answer_at(address) {
        has_address(differences, address)
      }
    }

    decreases Int.max_value() - first

    last = min(@stretch_end(first), after.stretch_end(first))
    add_to_comparison(edit differences, Difference {
      first,
      last,
      before: @find(first),
      after: after.find(first),
    })

    if last == Int.max_value() { return differences }
    first = last + 1
  }
}
