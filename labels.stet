// Turns zones into the 16-bit labels that a map's pages hold, and back.
import ./pages { Label, NoRoom }
import ./ranges { AddressRange, Zone }

const gap_label = Label.max_value()

// What a map's labels stand for.
pub type Legend =
  // A label is the zone itself, or `gap_label` for none.
  | direct
  // Some zone is too large for that, so a label is an index in this list.
  | numbered(List<Zone?>)

pub inline fn Legend.decode(self, label: Label) -> Zone? {
  match self {
    // Written this way, it has no branch for the processor to mispredict at uncovered addresses.
    :direct => if label == gap_label { none } else { Zone(label) }
    :numbered(zones) => zones[label]
  }
}

pub spec fn Legend.has(self, label: Label) -> Bool {
  match self {
    :direct => true
    :numbered(zones) => label < zones.size
  }
}

// What `decode` returns, with a value for every label.
pub spec fn Legend.meaning_of(self, label: Label) -> Zone? {
  match self {
    :direct => if label == gap_label { none } else { Zone(label) }
    :numbered(zones) => if label < zones.size { zones[label] } else { none }
  }
}

// Gives out labels while a map is built, and keeps their legend.
pub type Labeler { pub readonly legend: Legend, indexes: Map<Zone?, Int> = Map() }

pub fn Labeler.new(ranges: [AddressRange]) -> Labeler {
  claim result.is_valid() and every range in ranges { result.can_encode(range.zone) }

  Labeler {
    legend: if ranges.all(range => range.zone < gap_label) { :direct } else { :numbered([]) },
  }
}

// Returns the zone's label, and numbers the zone if it needs that and is new.
pub inline fn Labeler.encode(edit self, zone: Zone?) -> Label fails NoRoom {
  proved require @is_valid() and @can_encode(zone)
  claim if succeeds {
    @is_valid() and @legend.has(result) and @legend.meaning_of(result) == zone
  }

  // The labels that were given out before keep their meanings.
  claim (@legend is :direct) == ((old self).legend is :direct)
  claim every label: Label {
    if (old self).legend.has(label) {
      @legend.has(label) and @legend.meaning_of(label) == (old self).legend.meaning_of(label)
    }
  }

  claim never panics

  match edit @legend {
    :direct => Label(zone else gap_label)
    :numbered(zones) => {
      index = @indexes.get_or_insert(zone, zones.size)
      if index == zones.size { zones.push(zone) }
      Label.of(index) else fail NoRoom {}
    }
  }
}

// `indexes` says where each zone is in a numbered legend.
pub spec fn Labeler.is_valid(self) -> Bool {
  if @legend is :numbered(zones) {
    every zone, index in @indexes { 0 <= index < zones.size and zones[index] == zone }
  }
}

pub spec fn Labeler.can_encode(self, answer: Zone?) -> Bool {
  if @legend is :direct and answer is some(zone) { zone < gap_label }
}
