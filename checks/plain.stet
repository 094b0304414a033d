// The plain search that the optimized build's answers and speed are compared with.
import zones { AddressRange, Zone }

pub fn binary_search(sorted: [AddressRange], address: Int) -> Zone? {
  range = try sorted.get(sorted.partition_point(each => each.last < address))
  if range.first <= address { range.zone } else { none }
}
