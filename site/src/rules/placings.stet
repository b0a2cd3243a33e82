// Whether the later scans of what a theory moves were made where their containers were.
import ./items { Item }
import ./ledger { Ledger }
import ./scans { Scan }

pub type Placing =
  // The container was last seen there, or was next seen there.
  | together
  | apart(holder: Item, place: Text)
  // The thing was in no container, or its container had no known place.
  | untested

// Has an entry for each scan that names a place, and reads `moved` or something inside it. It's
// under the scan's position. The scans may have a theory in them or not.
pub fn placings(scans: [Scan], moved: Item) -> Map<Int, Placing> {
  var ledger = Ledger(), before_theory = Ledger(), found = Map<Int, Placing>()

  // The positions of the scans that are waiting for each container's next sighting.
  var waiting = Map<Item, List<Int>>()
  for position, scan in scans {
    if not scan.is_real() { before_theory = ledger }
    item = scan.labels().last_where(it => it == moved or ledger.containers_around(it).has(moved))
    var holder: Item? = none
    if item is some(read_item) and scan.names_place() {
      found[position] = placing(ledger, before_theory, scan, read_item)
      holder = ledger.holder(read_item)
    }

    ledger.add(scan)

    // Things that arrive together are often scanned from the inside out.
    for container in waiting.keys() {
      if ledger.last_sighting(container)?.position != position { continue }
      for earlier in waiting.swap_remove(container) else [] {
        if scans[earlier].place == scan.place { found[earlier] = :together }
      }
    }

    if holder is some(container) { waiting.get_or_insert(container, []).push(position) }
  }

  found
}

fn placing(ledger: Ledger, before_theory: Ledger, scan: Scan, item: Item) -> Placing {
  if ledger.containers_around(item).any(container => scan.reads(container)) { return :together }
  holder = ledger.holder(item) else return :untested
  expected = last_place(ledger, before_theory, holder) else return :untested
  if scan.place == expected { :together } else { :apart(holder, expected) }
}

// What a theory moves stays where it was until it's next seen. Its last sighting won't do for that,
// since that falls back to a scan from before it went into its old container.
fn last_place(ledger: Ledger, before_theory: Ledger, container: Item) -> Text? {
  last = try ledger.last_sighting(container)
  if last.position < before_theory.scans.size and ledger.is_supposed(container) {
    before_theory.last_sighting(container)?.scan.place
  } else {
    last.scan.place
  }
}
