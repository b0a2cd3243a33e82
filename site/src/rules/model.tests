// A slow, plain model of README.md's rules, for the drawn tests to compare the page with. From the
// code it takes only the trails and what's inside what, which are proved to follow meaning.stet.
import ./items { Item }
import ./ledger { Ledger }
import ./scans { Scan, Sighting }
import ./trails { trail }

// What the outline should show: the last sighting in the trail that no empty scan has disproved.
pub fn last_seen(log: [Scan], item: Item) -> Sighting? {
  trail(log, item).last_where(sighting => not is_disproved(log, item, sighting))
}

// A bag that's found empty disproves all that its parcel inherited, but a truck only its own scans.
fn is_disproved(log: [Scan], item: Item, sighting: Sighting) -> Bool {
  :assumed(via) = sighting.evidence else return false
  for position in sighting.position + 1..log.size {
    scan = log[position]
    if scan.action == :counted(0)
        and not via.fits_in(scan.item)
        and Ledger.after(log[..position]).containers_around(item).has(scan.item) {
      return true
    }
  }

  false
}

fn last_read(log: [Scan], item: Item) -> Sighting? {
  trail(log, item).last_where(sighting => sighting.evidence == :direct)
}

// The last scan that read the item and either named a place, or packed or unpacked it.
fn last_placed(log: [Scan], item: Item) -> Sighting? {
  trail(log, item).last_where(it => {
    is_moved = it.scan.item == item and it.scan.action is :packed(_) | :unpacked(_)
    it.evidence == :direct and (is_moved or is_named(it.scan))
  })
}

fn is_named(scan: Scan) -> Bool { scan.place is not none and not scan.is_place_guessed }

// How far over or under each count of the item's container was, from one of the item's scans on.
fn later_counts(log: [Scan], item: Item, own: Sighting) -> List<Int> {
  var errors = List<Int>()
  for position in own.position + 1..log.size {
    (scan, before) = (log[position], Ledger.after(log[..position]))
    if scan.action is :counted(count) and before.holder(item) == scan.item {
      errors.push(Int(count) - before.contents(scan.item).size)
    }
  }

  errors
}

// The scan at which the item strayed, if it has.
pub fn scan_astray(log: [Scan], item: Item) -> Scan? {
  own = try last_placed(log, item)
  if not is_named(own.scan) { return none }
  then = log[..own.position + 1]
  container = try Ledger.after(then).holder(item)
  before = try last_seen(then, container)?.scan.place
  after = trail(log, container).first_where(it => it.position > own.position)?.scan.place
  if before == own.scan.place or after == own.scan.place or later_counts(log, item, own).has(0) {
    return none
  }

  own.scan
}

// The scan at which the item strayed, or else the innermost container that still holds it.
pub fn innermost_astray(log: [Scan], item: Item) -> Scan? {
  if scan_astray(log, item) is some(scan) { return scan }
  counts = later_counts(log, item, try last_read(log, item))
  has_left = counts.last_where(error => error <= 0) is some(last) and last < 0
  if has_left { return none }
  innermost_astray(log, try Ledger.after(log).holder(item))
}

// The scan that the search starts from in place of `astray`, at which the parcel or a container
// around it strayed, if something in between was later scanned elsewhere.
pub fn overtaking(log: [Scan], parcel: Item, astray: Scan) -> Scan? {
  chain = [parcel] + Ledger.after(log).containers_around(parcel)
  strayed = try chain.find_where(item => scan_astray(log, item) == astray)
  named = log.filter(scan => is_named(scan) and chain[..strayed].any(item => scan.reads(item)))
  is_overtaken = named.any(scan => scan.time > astray.time and scan.place != astray.place)
  if is_overtaken { named.last() } else { none }
}
