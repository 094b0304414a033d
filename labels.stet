// Turns zones into the 16-bit labels that a map's pages hold, and back.
import ./pages { Label, NoRoom }
import ./ranges { AddressRange, Zone }

const gap_label = Label.max_value()

// What a map's labels stand for.
pub type Legend =
  // A label is the zone itself, or `gap_label` for none.
  | direct
  // Some zone is too large for that, so a label is an index in this list.
  | numbered(List<Zone?>)

pub inline fn Legend.decode(self, label: Label) -> Zone? {
  match self {
    // Written this way, it has no branch for the processor to mispredict at uncovered addresses.
    :direct => if label == gap_label { none } else { Zone(label) }
    :numbered(zones) => zones[label]
  }
}

pub spec fn Legend.has(self, label: Label) -> Bool {
  match self {
    :direct => true
    :numbered(zones) => label < zones.size
  }
}

// What `decode` returns, with a value for every label.
pub spec fn Legend.meaning_of(self, label: Label) -> Zone? {
  match self {
    :direct => if label == gap_label { none } else { Zone(label) }
    :numbered(zones) => if label < zones.size { zones[label] } else { none }
  }
}

// A legend that's still being made. Its Map has each zone's label so far.
pub type Labeler = direct | numbered(Map<Zone?, Int>)

pub fn Labeler.new(ranges: [AddressRange]) -> Labeler {
  claim result.is_valid() and every range in ranges { result.can_encode(range.zone) }

  if ranges.all(range => range.zone < gap_label) { :direct } else { :numbered(Map()) }
}

// Returns the zone's label, and numbers the zone if it needs that and is new.
pub inline fn Labeler.encode(edit self, zone: Zone?) -> Label fails NoRoom {
  spec before = (old self).legend()

  proved require @is_valid() and @can_encode(zone)
  claim if succeeds {
    @is_valid() and @legend().has(result) and @legend().meaning_of(result) == zone
  }

  // The labels that were given out before keep their meanings.
  claim (self is :direct) == (before is :direct)
  claim every label: Label {
    if before.has(label) {
      @legend().has(label) and @legend().meaning_of(label) == before.meaning_of(label)
    }
  }

  claim never panics

  match edit self {
    :direct => Label(zone else gap_label)
    :numbered(labels) => Label.of(labels.get_or_insert(zone, labels.size)) else fail NoRoom {}
  }
}

pub fn Labeler.legend(self) -> Legend {
  match self {
    :direct => :direct
    :numbered(labels) => :numbered(labels.keys())
  }
}

// Each numbered zone's label is its index among the keys.
pub spec fn Labeler.is_valid(self) -> Bool {
  if self is :numbered(labels) {
    labels.size <= Label.max_value() + 1
      and every i, entry in labels.entry_list() { entry.value == i }
  }
}

pub spec fn Labeler.can_encode(self, answer: Zone?) -> Bool {
  if self is :direct and answer is some(zone) { zone < gap_label }
}
