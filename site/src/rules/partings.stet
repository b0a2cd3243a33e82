// Finds where each missing parcel parted company with what was supposed to be carrying it.
import ./items { Item, Kind }
import ./ledger { Ledger }
import ./mismatches { Mismatch }
import ./scans { Scan, Sighting }
import ./shortages { Shortage }
import ./strays { Stray }

// The scan at which something should have turned up in its container, and didn't. It's certain if a
// count came up short with no other explanation, and isn't overdrawn. Otherwise the thing may still
// be in there.
pub data Absence { container: Item, noticed: Sighting, is_certain: Bool }

// `item` is a missing parcel, or a container that went missing with it. If it has strayed, it was
// away from its container at `last_sure`. Otherwise, if there's no absence, the item is in no
// container, and its trail just ends at `last_sure`.
pub data Parting {
  item: Item,
  last_sure: Sighting,
  absence: Absence?,
  stray: Stray? = none,
  // The containers that strayed after the item did, and that it may still have been in.
  later_strays: List<Stray> = [],
}

pub data Clue { parting: Parting, parcels: List<Item> }

// All that's amiss in the scans. Only the strays among some parcels and their containers are known.
data Signs {
  mismatched: Map<Int, Mismatch>,
  short: Map<Int, Shortage>,
  strayed: Map<Item, Stray>,
  overdrawn: Set<Scan> = Set(),
}

fn signs_for(ledger: Ledger, mismatched: Map<Int, Mismatch>, parcels: [Item]) -> Signs {
  suspects = Set.of(parcels.flat_map(parcel => [parcel] + ledger.containers_around(parcel)))
  var signs = Signs {
    mismatched,
    short: shortages.shortages(ledger.scans, mismatched),
    strayed: strays.strays(ledger.scans, suspects),
  }

  // A container is only sought for what may still be in it, so the smallest are settled first.
  var sought = Set.of(parcels)
  for kind in [Kind.bag, :cage, :truck] {
    for count in overdrawn_among(ledger, signs, sought, kind) { signs.overdrawn.add(count) }
    for item in sought.keys() {
      if ledger.holder(item) is some(container)
          and container.kind == kind
          and own_parting(ledger, signs, item)?.is_settled() == false {
        sought.add(container)
      }
    }
  }

  signs
}

// The counts of one kind of container that would show more of these things to have left than they
// lacked.
fn overdrawn_among(ledger: Ledger, signs: Signs, sought: Set<Item>, kind: Kind) -> List<Scan> {
  var found = List<Scan>()
  for position, shortage in signs.short {
    count = ledger.scans[position]
    suspects = shortage.inside.filter(item => sought.has(item))
    if count.item.kind != kind or suspects.size <= shortage.lacking { continue }
    would_have_left = suspects.count(item => {
      own_parting(ledger, signs, item)?.last_sure.position is some(sure)
        and sure < position
        and not shortage.is_explained_without(item)
    })

    if would_have_left > shortage.lacking { found.push(count) }
  }

  found
}

// A count is overdrawn if it would show more things to have left than it lacked, among the missing
// parcels and the containers that they may still be in. It's then only a doubt for each.
pub fn overdrawn_counts(
  ledger: Ledger,
  mismatched: Map<Int, Mismatch>,
  missing: [Item],
) -> Set<Scan> {
  signs_for(ledger, mismatched, missing).overdrawn
}

// What would be the clue for a container, if it has strayed or one around it has.
pub fn straying_with(ledger: Ledger, container: Item, overdrawn: Set<Scan>) -> Parting? {
  signs = signs_for(ledger, mismatches.mismatches(ledger.scans), [container])
  parting = try parting_of(ledger, Signs { ..signs, overdrawn }, container)
  if parting.stray is none { none } else { parting }
}

// Groups the parcels that parted company together, with the largest group first. A parcel that was
// never scanned is in none.
pub fn clues(ledger: Ledger, mismatched: Map<Int, Mismatch>, missing: [Item]) -> List<Clue> {
  signs = signs_for(ledger, mismatched, missing)
  var found = Map<Item, Clue>()
  for parcel in missing {
    parting = parting_of(ledger, signs, parcel) else continue
    found.get_or_insert(parting.item, Clue { parting, parcels: [] }).parcels.push(parcel)
  }

  found.values().sorted_by(clue => -clue.parcels.size)
}

// The parcels that are recorded inside a container, less any that a count shows to have left it, or
// to have left one inside it.
pub fn still_inside(
  ledger: Ledger,
  mismatched: Map<Int, Mismatch>,
  parcels: [Item],
  container: Item,
) -> List<Item> {
  claim every parcel in result { parcels.has(parcel) }

  recorded = parcels.filter(parcel => ledger.containers_around(parcel).has(container))
  signs = signs_for(ledger, mismatched, recorded)
  recorded.filter(parcel => {
    inside = [parcel] + ledger.containers_around(parcel).filter(it => it.fits_in(container))
    not inside.any(item => own_parting(ledger, signs, item)?.is_certain() == true)
  })
}

// Works outward from the parcel to the first container that's in doubt. A mere doubt gives way to
// a certain absence or a stray further out.
fn parting_of(ledger: Ledger, signs: Signs, item: Item) -> Parting? {
  inner = try own_parting(ledger, signs, item)
  if inner.is_settled() {
    return Parting { ..inner, later_strays: strays_after(ledger, signs, inner) }
  }

  container = ledger.holder(item) else return inner
  outer = try parting_of(ledger, signs, container)
  if inner.absence is none or outer.is_settled() { outer } else { inner }
}

// Works on outward from a stray, until a count shows that it has left the next container.
fn strays_after(ledger: Ledger, signs: Signs, lost: Parting) -> List<Stray> {
  first = lost.stray else return []
  var found = List<Stray>(), inner = lost.item
  for container in ledger.containers_around(lost.item) {
    if own_parting(ledger, signs, inner)?.is_certain() == true { break }
    if signs.strayed.get(container) is some(stray) and stray.found.position > first.found.position {
      found.push(stray)
    }

    inner = container
  }

  found
}

// How the item stands with the container that it's directly in, or was when that was found empty.
fn own_parting(ledger: Ledger, signs: Signs, item: Item) -> Parting? {
  if signs.strayed.get(item) is some(stray) {
    since = watch_container(ledger.scans, signs, item, stray.found, stray.container)
    return Parting { ..since, stray }
  }

  own = try ledger.last_direct(item)
  container = (ledger.holder(item) else ledger.missed_from(item))
    else return Parting { item, last_sure: own, absence: none }
  watch_container(ledger.scans, signs, item, own, container)
}

pub fn Parting.is_certain(self) -> Bool { @absence?.is_certain == true }

// Whether the thing is known to be apart from its container, so that no clue is about that.
fn Parting.is_settled(self) -> Bool { @stray is not none or @is_certain() }

// Follows what happened to a container after the scan `own`, which read the item in it.
fn watch_container(
  scans: [Scan],
  signs: Signs,
  item: Item,
  own: Sighting,
  container: Item,
) -> Parting {
  var parting = Parting { item, last_sure: own, absence: none }
  for position in own.position + 1..scans.size {
    scan = scans[position]
    is_counted = scan.item == container and scan.action is :counted(_)
    if not is_counted and scan.action != :unpacked(container) { continue }
    here = Sighting { scan, position, evidence: :assumed(container) }
    shortage: read Shortage? = signs.short.get(position)

    // A count that's too high means that the record is incomplete, so it settles nothing.
    if signs.mismatched.get(position) is some(:miscount(_, _)) and shortage is none { continue }
    if is_counted and shortage is none {
      parting = Parting { item, last_sure: here, absence: none }
    } else if not parting.is_certain() {
      is_certain = shortage?.is_explained_without(item) == false and not signs.overdrawn.has(scan)
      parting.absence = Absence { container, noticed: here, is_certain }
    }

    if scan.action == :counted(0) { break }
  }

  parting
}
