// Whether the later scans of what a theory moves were made where their containers were.
import ./items { Item }
import ./ledger { Ledger }
import ./scans { Scan }
import ./waiting { Arrival, Waiting }

pub type Placing =
  // The container was last seen there, or was next seen there.
  | together
  | apart(holder: Item, place: Text)
  // The thing was in no container, or its container had no known place.
  | untested

// Has an entry for each scan that names a place, and reads `moved` or something inside it. It's
// under the scan's position. The scans may have a theory in them or not.
pub fn placings(scans: [Scan], moved: Item) -> Map<Int, Placing> {
  var ledger = Ledger(), before_theory = Ledger(), found = Map<Int, Placing>()
  var waiting = Waiting()
  for position, scan in scans {
    if not scan.is_real() { before_theory = ledger }
    item = scan.labels().last_where(it => it == moved or ledger.containers_around(it).has(moved))
    var arrival: Arrival? = none
    if item is some(read_item) and scan.names_place() {
      found[position] = placing(ledger, before_theory, scan, read_item)
      arrival =
        ledger.holder(read_item).map(it => Arrival { item: read_item, container: it, position })
    }

    ledger.add(scan)
    for joined in waiting.take_joined(ledger) { found[joined.position] = :together }
    if arrival is some(new) { waiting.add(new) }
  }

  found
}

fn placing(ledger: Ledger, before_theory: Ledger, scan: Scan, item: Item) -> Placing {
  if ledger.containers_around(item).any(container => scan.reads(container)) { return :together }
  holder = ledger.holder(item) else return :untested
  expected = last_place(ledger, before_theory, holder) else return :untested
  if scan.place == expected { :together } else { :apart(holder, expected) }
}

// What a theory moves stays where it was until it's next seen. Its last sighting won't do for that,
// since that falls back to a scan from before it went into its old container.
fn last_place(ledger: Ledger, before_theory: Ledger, container: Item) -> Text? {
  last = try ledger.last_sighting(container)
  if last.position < before_theory.scans.size and ledger.is_supposed(container) {
    before_theory.last_sighting(container)?.scan.place
  } else {
    last.scan.place
  }
}
