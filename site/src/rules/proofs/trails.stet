// Shows that a trail's own note of what's inside what agrees with the scans.
part of trails

// Whether `holders` says what the scans do, for the item and all that could be around it.
spec fn is_kept_for(item: Item, holders: Map<Item, Item>, scans: [Scan]) -> Bool {
  every other: Item {
    holders.get(other)
      == if other == item or item.fits_in(other) { recorded_holder(scans, other) } else { none }
  }
}

spec fn is_held_in(holders: Map<Item, Item>, item: Item, container: Item) -> Bool {
  decreases Int(items.Kind.truck) - Int(item.kind)

  holder = holders.get(item) else return false
  item.fits_in(holder) and (holder == container or is_held_in(holders, holder, container))
}

proof fn holds_as_recorded(holders: Map<Item, Item>, scans: [Scan], item: Item, inner: Item) {
  decreases Int(items.Kind.truck) - Int(inner.kind)
  require is_kept_for(item, holders, scans) and (inner == item or item.fits_in(inner))
  claim every other: Item {
    is_held_in(holders, inner, other) == is_recorded_inside(scans, inner, other)
  }

  if recorded_holder(scans, inner) is some(holder) {
    holds_as_recorded(holders, scans, item, holder)
  }
}
