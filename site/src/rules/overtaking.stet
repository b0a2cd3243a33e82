// A lead comes from a scan of some container, and the parcel or a container in between may have
// really been scanned later, at another place. That overtakes the scan, and the search goes by the
// last real scan of any of those. The three public functions apply this to a clue's own reasons, to
// its later strays and to a theory.
import ./items { Item }
import ./lead_specs { is_current, is_fair, is_own, is_stray_overtaken }
import ./leads { Reason }
import ./ledger { Ledger }
import ./partings { Parting }
import ./scans { Scan }
import ./strays { Stray }
import ./trials { Trial }

// Those of a clue's reasons that still stand for one of its parcels. If the first, which is the
// main one, is overtaken, the last real scan takes its place.
pub fn reasons_left(
  ledger: Ledger,
  reasons: [Reason],
  parcel: Item,
  parting: Parting,
) -> List<Reason> {
  proved require reasons.size > 0 and every reason in reasons { is_fair(reason, parting) }
  claim every reason in result {
    reasons.has(reason) or (reason.why == :scanned_since and is_own(reason, ledger, parcel))
  }

  claim every reason in result { is_current(reason, ledger.scans, parcel) }
  claim result.size > 0
  claim if is_stray_overtaken(parting, ledger.scans, parcel) {
    every reason in result { reason.why != :strayed }
  } else if reasons[0].why == :strayed {
    result[0] == reasons[0]
  }

  inside = in_between(ledger, parcel, parting.item)
  position = ledger.scans.find_last_where(it => locates(it, inside)) else return reasons.list()
  latest = ledger.scans[position]
  item = inside.first_where(it => latest.reads(it)) else panic("the scan read one of these")
  current = reasons.filter(reason => not gives_way(reason, latest, ledger.scans, inside))
  if not gives_way(reasons[0], latest, ledger.scans, inside) { return current }
  [Reason { why: :scanned_since, item, container: parting.item, scan: latest }] + current
}

// Those of some containers' strays that aren't overtaken for a parcel inside them.
pub fn strays_left(ledger: Ledger, strays: [Stray], parcel: Item) -> List<Stray> {
  strays.filter(stray => {
    not is_ever_overtaken(stray.found.scan, ledger.scans, in_between(ledger, parcel, stray.item))
  })
}

// The scan that a theory leads to for one of the parcels that it moves, if its own destination is
// a stray that's been overtaken. The ledger doesn't have the theory, so this joins what the theory
// moves to where it puts that.
pub fn new_destination(ledger: Ledger, trial: Trial, parcel: Item) -> Scan? {
  (strayed, astray, theory) = (try trial.strayed, try trial.destination, trial.theory)
  var inside = in_between(ledger, parcel, theory.item) + [theory.item]
  if theory.container != strayed { inside.extend(in_between(ledger, theory.container, strayed)) }
  if not is_ever_overtaken(astray, ledger.scans, inside) { return none }
  ledger.scans.last_where(it => locates(it, inside))
}

// The inner thing, and the containers between it and the outer one.
fn in_between(ledger: Ledger, inner: Item, outer: Item) -> List<Item> {
  [inner] + ledger.containers_around(inner).filter(it => it.fits_in(outer))
}

// A stray that's been overtaken stays so. Any other reason goes by the latest scan alone, so its
// place can come back.
fn gives_way(reason: Reason, latest: Scan, scans: [Scan], inside: [Item]) -> Bool {
  if reason.why == :strayed {
    is_ever_overtaken(reason.scan, scans, inside)
  } else {
    overtakes(latest, reason.scan)
  }
}

fn is_ever_overtaken(astray: Scan, scans: [Scan], inside: [Item]) -> Bool {
  scans.any(scan => overtakes(scan, astray) and locates(scan, inside))
}

fn overtakes(scan: Scan, other: Scan) -> Bool {
  other.time < scan.time and other.place != scan.place
}

// Whether the scan really read one of these things, and names its place.
fn locates(scan: Scan, things: [Item]) -> Bool {
  scan.names_place() and things.any(item => scan.reads(item))
}
