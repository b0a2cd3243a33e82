// Finds the things that could account for each count that came up short.
import ./items { Item }
import ./ledger { Ledger }
import ./mismatches { Mismatch }
import ./scans { Scan }

// `inside` has what was recorded inside at the count, and `away` those of them that were scanned
// away before or after it.
pub data Shortage { lacking: Int, inside: List<Item>, away: List<Item> = [] }

// Whether the count can be put down to other things than this one.
pub fn Shortage.is_explained_without(self, item: Item) -> Bool {
  @away.count(other => other != item) == @lacking
}

// Has an entry for each short count, under the scan's position.
pub fn shortages(scans: [Scan], mismatched: Map<Int, Mismatch>) -> Map<Int, Shortage> {
  var ledger = Ledger(), found = Map<Int, Shortage>(), scanned_away = Set<(Item, Item)>()
  for position, scan in scans {
    if mismatched.get(position) is some(mismatch) and mismatch.is_shortage() {
      found[position] = Shortage { lacking: mismatch.extent(), inside: ledger.contents(scan.item) }
    }

    held = scan.labels().filter_map(item => (item, try ledger.holder(item)))
    ledger.add(scan)
    for (item, container) in held {
      if is_away(ledger, scan, container) { scanned_away.add((item, container)) }
    }
  }

  // Only now is it known which of the things inside were ever scanned away.
  for position, edit shortage in found {
    shortage.away = shortage.inside.filter(item => scanned_away.has((item, scans[position].item)))
  }

  found
}

// The ledger already has the scan, so one that unpacks from the container is never away from it.
fn is_away(ledger: Ledger, scan: Scan, container: Item) -> Bool {
  scan.names_place()
    and ledger.last_sighting(container)?.scan.place is some(there)
    and scan.place != there
}
