// A slow, plain model of README.md's rules, for the drawn tests to compare the page with. From the
// code it takes only the trails and what's inside what, which are proved to follow meaning.stet.
import ./items { Item }
import ./ledger { Ledger }
import ./scans { Scan, Sighting }
import ./theories { Theory }
import ./trails { trail }

// What the outline should show: the last sighting in the trail that no empty scan has disproved.
pub fn last_seen(log: [Scan], item: Item) -> Sighting? {
  trail(log, item).last_where(sighting => not is_disproved(log, item, sighting))
}

// A bag that's found empty disproves all that its parcel inherited, but a truck only its own scans.
fn is_disproved(log: [Scan], item: Item, sighting: Sighting) -> Bool {
  :assumed(via) = sighting.evidence else return false
  for position in sighting.position + 1..log.size {
    scan = log[position]
    if scan.action == :counted(0)
        and not via.fits_in(scan.item)
        and Ledger.after(log[..position]).containers_around(item).has(scan.item) {
      return true
    }
  }

  false
}

pub fn last_read(log: [Scan], item: Item) -> Sighting? {
  trail(log, item).last_where(sighting => sighting.evidence == :direct)
}

// The last scan that read the item and either named a place, or packed or unpacked it.
fn last_placed(log: [Scan], item: Item) -> Sighting? {
  trail(log, item).last_where(it => {
    is_moved = it.scan.item == item and it.scan.action is :packed(_) | :unpacked(_)
    it.evidence == :direct and (is_moved or is_named(it.scan))
  })
}

pub fn is_named(scan: Scan) -> Bool { scan.place is not none and not scan.is_place_guessed }

// A count of the container that an item was recorded in, and how far over or under it was.
data Count { position: Size, error: Int }

// The counts of the item's container, from one of the item's scans on.
fn later_counts(log: [Scan], item: Item, own: Sighting) -> List<Count> {
  var counts = List<Count>()
  for position in own.position + 1..log.size {
    (scan, before) = (log[position], Ledger.after(log[..position]))
    if scan.action is :counted(count) and before.holder(item) == scan.item {
      counts.push(Count { position, error: Int(count) - before.contents(scan.item).size })
    }
  }

  counts
}

fn was_scanned_away(log: [Scan], item: Item, container: Item) -> Bool {
  trail(log, item).any(sighting => {
    (scan, earlier) = (sighting.scan, log[..sighting.position])
    before = Ledger.after(earlier)
    sighting.evidence == :direct
      and is_named(scan)
      and before.holder(item) == container
      and not before.containers_around(item).any(outer => scan.reads(outer))
      and last_seen(earlier, container)?.scan.place is some(there)
      and scan.place != there
  })
}

fn is_unexplained(log: [Scan], item: Item, count: Count) -> Bool {
  container = log[count.position].item
  others = Ledger.after(log[..count.position]).contents(container).filter(it => it != item)
  count.error < 0 and others.count(it => was_scanned_away(log, it, container)) != -count.error
}

// Whether it's a missing parcel, or holds one that hasn't strayed or been shown to have left it.
fn is_sought(log: [Scan], item: Item, missing: [Item]) -> Bool {
  missing.has(item) or Ledger.after(log).contents(item).any(inner => {
    is_sought(log, inner, missing)
      and scan_astray(log, inner) is none
      and not has_left(log, inner, missing: missing)
  })
}

// Whether the count would show more of the things that are sought to have left than it lacked.
fn is_overdrawn(log: [Scan], count: Count, missing: [Item]) -> Bool {
  inside = Ledger.after(log[..count.position]).contents(log[count.position].item)
  would_have_left = inside.count(item => {
    is_sought(log, item, missing)
      and last_sure(log, item) is some(sure)
      and sure < count.position
      and is_unexplained(log, item, count)
  })

  would_have_left > -count.error
}

fn shows_absence(log: [Scan], item: Item, count: Count, missing: [Item]) -> Bool {
  is_unexplained(log, item, count) and (missing.size < 2 or not is_overdrawn(log, count, missing))
}

// Whether a short count or an empty scan, since the last right count, shows that the item has left
// the container that it was directly in. `missing` only matters if it has several parcels.
pub fn has_left(log: [Scan], item: Item, missing: [Item] = []) -> Bool {
  own = (if scan_astray(log, item) is none { last_read(log, item) } else { last_placed(log, item) })
    else return false
  for count in later_counts(log, item, own).reversed() {
    if count.error == 0 { return false }
    if shows_absence(log, item, count, missing) { return true }
  }

  false
}

// The scan at which the item strayed, if it has.
pub fn scan_astray(log: [Scan], item: Item) -> Scan? {
  own = try last_placed(log, item)
  if not is_named(own.scan) { return none }
  then = log[..own.position + 1]
  container = try Ledger.after(then).holder(item)
  before = try last_seen(then, container)?.scan.place
  after = trail(log, container).first_where(it => it.position > own.position)?.scan.place
  if before == own.scan.place
      or after == own.scan.place
      or later_counts(log, item, own).any(count => count.error == 0) {
    return none
  }

  own.scan
}

// The scan at which the item strayed, or else the innermost container that still holds it.
pub fn innermost_astray(log: [Scan], item: Item) -> Scan? {
  if scan_astray(log, item) is some(scan) { return scan }
  if has_left(log, item) { return none }
  innermost_astray(log, try Ledger.after(log).holder(item))
}

// The scan that the search starts from in place of `astray`, at which the parcel or a container
// around it strayed, if something in between was later scanned elsewhere.
pub fn overtaking(log: [Scan], parcel: Item, astray: Scan) -> Scan? {
  chain = [parcel] + Ledger.after(log).containers_around(parcel)
  strayed = try chain.find_where(item => scan_astray(log, item) == astray)
  named = log.filter(scan => is_named(scan) and chain[..strayed].any(item => scan.reads(item)))
  is_overtaken = named.any(scan => scan.time > astray.time and scan.place != astray.place)
  if is_overtaken { named.last() } else { none }
}

// The missing parcels that a theory about the item leads to.
pub fn moved_with(log: [Scan], item: Item, missing: [Item]) -> List<Item> {
  ledger = Ledger.after(log)
  missing.filter(parcel => {
    chain = [parcel] + ledger.containers_around(parcel)
    chain.find(item) is some(moved)
      and not chain[..moved].any(inner => has_left(log, inner, missing: missing))
  })
}

// The innermost thing around a parcel that has strayed or is shown to have left, if there is one.
pub fn surely_lost(log: [Scan], parcel: Item, missing: [Item]) -> Item? {
  chain = [parcel] + Ledger.after(log).containers_around(parcel)
  chain.first_where(it => scan_astray(log, it) is not none or has_left(log, it, missing: missing))
}

// The scans at which containers strayed after `lost` did, and may have taken the parcel with them.
pub fn later_strays(log: [Scan], parcel: Item, lost: Item, missing: [Item]) -> List<Scan> {
  first = scan_astray(log, lost) else return []
  chain = [parcel] + Ledger.after(log).containers_around(parcel)
  var found = List<Scan>()
  for depth, container in chain {
    if lost.fits_in(container)
        and scan_astray(log, container) is some(astray)
        and log[(log.find(first) else panic("it's in the log"))..].has(astray)
        and overtaking(log, parcel, astray) is none
        and not chain[..depth].any(item => has_left(log, item, missing: missing)) {
      found.push(astray)
    }
  }

  found
}

// The last scan to show that the item was with its container, or else at which it strayed.
pub fn last_sure(log: [Scan], item: Item) -> Size? {
  if scan_astray(log, item) is not none { return last_placed(log, item)?.position }
  own = try last_read(log, item)
  later_counts(log, item, own).last_where(count => count.error == 0)?.position else own.position
}

// The scan at which the item was missed: the first to show that it had left, or else the last to
// open its container or count it short.
pub fn missed_at(log: [Scan], item: Item, missing: [Item] = []) -> Size? {
  sure = try last_sure(log, item)
  var missed: Size? = none
  for position in sure + 1..log.size {
    (scan, before) = (log[position], Ledger.after(log[..position]))
    container = before.holder(item) else break
    if scan.action == :unpacked(container) { missed = position }
    if scan.item == container and scan.action is :counted(count) {
      error = Int(count) - before.contents(container).size
      if error < 0 { missed = position }
      if shows_absence(log, item, Count { position, error }, missing) { break }
    }
  }

  missed
}

// The theory that a lost thing went into a container, if they were at one place in time for that.
pub fn first_theory(log: [Scan], item: Item, container: Item, missing: [Item]) -> Theory? {
  together = log[try last_sure(log, item)]
  until = if has_left(log, item, missing: missing) {
    log[try missed_at(log, item, missing: missing)].time
  } else {
    log[log.size - 1].time
  }

  for scan in log.filter(it => together.time <= it.time <= until) {
    then = log.filter(it => it.time <= scan.time)
    placed = last_seen(then, item)?.scan else continue
    here = placed.place else continue
    if placed.time < together.time and together.place is some(there) and there != here { continue }
    if here == last_seen(then, container)?.scan.place {
      return Theory { item, container, from: scan.time }
    }
  }

  none
}

// How many more things a scan counted than were recorded inside, and 0 if it isn't a count.
pub fn surplus_at(log: [Scan], scan: Scan) -> Int {
  :counted(count) = scan.action else return 0
  before = Ledger.after(log[..log.find(scan) else panic("it's in the log")])
  Int(count) - before.contents(scan.item).size
}

// How many things a high count has room for, when the clerk's theories already put these there.
pub fn room_at(log: [Scan], count: Scan, supposed: [Item]) -> Int {
  var unrecorded = Set<Item>()
  for position in (log.find(count) else panic("it's in the log"))..log.size {
    (scan, before) = (log[position], Ledger.after(log[..position]))
    if scan.action == :unpacked(count.item)
        and not before.containers_around(scan.item).has(count.item)
        and not supposed.has(scan.item) {
      unrecorded.add(scan.item)
    }
  }

  max(0, surplus_at(log, count) - unrecorded.size)
}
