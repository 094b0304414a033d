// Why the labels in a map's pages stand for the right zones.
part of zones

// Each zone's label is its index among the keys.
spec fn is_numbering(labels: Map<Zone?, Int>) -> Bool {
  labels.size <= Label.max_value() + 1
    and every i, entry in labels.entry_list() { entry.value == i }
}

// Each address that has a label has one that stands for its zone.
spec fn has_zones(
  writer: PageWriter,
  zones: [Zone?],
  are_zones_labels: Bool,
  ranges: [AddressRange],
) -> Bool {
  opaque
  every address: Int {
    if address < writer.next_address() {
      (are_zones_labels or writer.label_at(address) < zones.size)
        and is_zone_of(meaning_of(writer.label_at(address), zones), address, ranges)
    }
  }
}
