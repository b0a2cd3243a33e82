// Scans that disagree with what the earlier ones had led us to expect.
import ./items { Item }
import ./ledger { Ledger }
import ./scans { Scan }

pub type Mismatch =
  // It came out of a container that it wasn't recorded in.
  | wrong_container(recorded: Item?)
  // It was scanned at one place, while its container was last seen at another.
  | elsewhere(holder: Item, place: Text)
  | miscount(recorded: Size, counted: Size)

// Has an entry for each scan that doesn't add up, under the scan's position.
pub fn mismatches(scans: [Scan]) -> Map<Int, Mismatch> {
  var ledger = Ledger(), found = Map<Int, Mismatch>()
  for position, scan in scans {
    if mismatch(ledger, scan) is some(problem) { found[position] = problem }
    ledger.add(scan)
  }

  found
}

pub fn Mismatch.is_shortage(self) -> Bool {
  self is :miscount(recorded, counted) and counted < recorded
}

pub fn Mismatch.is_surplus(self) -> Bool {
  self is :miscount(recorded, counted) and counted > recorded
}

// How many things would have to be somewhere else for the scan to add up.
pub fn Mismatch.extent(self) -> Int {
  if self is :miscount(recorded, counted) { (Int(recorded) - counted).abs() } else { 1 }
}

fn mismatch(ledger: Ledger, scan: Scan) -> Mismatch? {
  // The scans may begin partway through a journey, so nothing is expected of a new label.
  if not scan.is_real() or ledger.last_direct(scan.item) is none { return none }
  if scan.container() is some(container) and ledger.containers_around(scan.item).has(container) {
    return none
  }

  match scan.action {
    :unpacked(_) => :wrong_container(ledger.holder(scan.item))
    :counted(counted) => {
      recorded = ledger.contents(scan.item).size
      if recorded != counted { return :miscount(recorded, counted) }
      misplacement(ledger, scan)
    }
    else => misplacement(ledger, scan)
  }
}

fn misplacement(ledger: Ledger, scan: Scan) -> Mismatch? {
  if not scan.names_place() { return none }
  holder = try ledger.holder(scan.item)
  expected = try ledger.last_sighting(holder)?.scan.place
  if scan.place == expected { none } else { :elsewhere(holder, expected) }
}
