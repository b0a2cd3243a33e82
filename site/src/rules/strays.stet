// Finds the things that were really scanned at one place, while their container was at another.
import ./items { Item }
import ./ledger { Ledger }
import ./scans { Scan, Sighting }

// `found` is the thing's last scan with a named place, and `expected` is its container's last
// sighting then.
pub data Stray { item: Item, container: Item, expected: Sighting, found: Sighting }

// Has an entry for each of the suspects that has strayed.
pub fn strays(scans: [Scan], suspects: Set<Item>) -> Map<Item, Stray> {
  var ledger = Ledger(), apart = Map<Item, Stray>()

  // The strays that are waiting for each container's next sighting.
  var waiting = Map<Item, List<Item>>()
  for position, scan in scans {
    // A count that comes out right vouches for all that's recorded inside.
    if scan.action is :counted(count) {
      inside = ledger.contents(scan.item)
      if inside.size == count { apart.retain((item, _) => not inside.has(item)) }
    }

    ledger.add(scan)

    // Things that arrive together are often scanned from the inside out.
    for container in waiting.keys() {
      if ledger.last_sighting(container)?.position != position { continue }
      for item in waiting.swap_remove(container) else [] {
        if apart.get(item) is some(stray)
            and stray.container == container
            and stray.found.scan.place == scan.place {
          _ = apart.swap_remove(item)
        }
      }
    }

    for item in scan.labels().filter(label => suspects.has(label) and places(scan, label)) {
      _ = apart.swap_remove(item)
      stray = scanned_apart(ledger, item) else continue
      waiting.get_or_insert(stray.container, []).push(item)
      apart[item] = stray
    }
  }

  apart
}

// A scan that reads a thing says where it is by naming a place, or by packing or unpacking it.
fn places(scan: Scan, item: Item) -> Bool { scan.names_place() or scan.moves(item) }

// The ledger has just placed the item. If that packed or unpacked it, it's not apart from anything.
fn scanned_apart(ledger: Ledger, item: Item) -> Stray? {
  found = try ledger.last_direct(item)
  container = try ledger.holder(item)
  expected = try ledger.last_sighting(container)
  (here, there) = (try found.scan.place, try expected.scan.place)
  if here == there { none } else { Stray { item, container, expected, found } }
}
