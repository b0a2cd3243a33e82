// Finds the things that were really scanned at one place, while their container was at another.
import ./items { Item }
import ./ledger { Ledger }
import ./scans { Scan, Sighting }
import ./waiting { Arrival, Waiting }

// `found` is the thing's last scan with a named place, and `expected` is its container's last
// sighting then.
pub data Stray { item: Item, container: Item, expected: Sighting, found: Sighting }

// Has an entry for each of the suspects that has strayed.
pub fn strays(scans: [Scan], suspects: Set<Item>) -> Map<Item, Stray> {
  var ledger = Ledger(), apart = Map<Item, Stray>(), waiting = Waiting()
  for position, scan in scans {
    // A count that comes out right vouches for all that's recorded inside.
    if scan.action is :counted(count) {
      inside = ledger.contents(scan.item)
      if inside.size == count { apart.retain((item, _) => not inside.has(item)) }
    }

    ledger.add(scan)
    for joined in waiting.take_joined(ledger) {
      // The thing may have strayed again since.
      if apart.get(joined.item)?.found.position == joined.position {
        _ = apart.swap_remove(joined.item)
      }
    }

    for item in scan.labels().filter(label => suspects.has(label) and places(scan, label)) {
      _ = apart.swap_remove(item)
      stray = scanned_apart(ledger, item) else continue
      waiting.add(Arrival { item, container: stray.container, position })
      apart[item] = stray
    }
  }

  apart
}

// A scan that reads a thing says where it is by naming a place, or by packing or unpacking it.
fn places(scan: Scan, item: Item) -> Bool { scan.names_place() or scan.moves(item) }

// The ledger has just placed the item. If that packed or unpacked it, it's not apart from anything.
fn scanned_apart(ledger: Ledger, item: Item) -> Stray? {
  found = try ledger.last_direct(item)
  container = try ledger.holder(item)
  expected = try ledger.last_sighting(container)
  (here, there) = (try found.scan.place, try expected.scan.place)
  if here == there { none } else { Stray { item, container, expected, found } }
}
