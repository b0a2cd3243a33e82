// Finds where a thing parted company with the container that was supposed to be carrying it.
import ./items { Item, Kind }
import ./ledger { Ledger }
import ./mismatches { Mismatch }
import ./scans { Scan, Sighting }
import ./shortages { Shortage }
import ./strays { Stray }

// The scan at which something should have turned up in its container, and didn't. It's certain if a
// count came up short with no other explanation, and isn't overdrawn. Otherwise the thing may still
// be in there.
pub data Absence { container: Item, noticed: Sighting, is_certain: Bool }

// `item` is a missing parcel, or a container that went missing with it. If it has strayed, it was
// away from its container at `last_sure`. Otherwise, if there's no absence, the item is in no
// container, and its trail just ends at `last_sure`.
pub data Parting {
  item: Item,
  last_sure: Sighting,
  absence: Absence?,
  stray: Stray? = none,
  // The containers that strayed after the item did, and that it may still have been in.
  later_strays: List<Stray> = [],
}

pub fn Parting.is_certain(self) -> Bool { @absence?.is_certain == true }

// Whether the thing is known to be apart from its container, so that no clue is about that.
pub fn Parting.is_settled(self) -> Bool { @stray is not none or @is_certain() }

pub data Clue { parting: Parting, parcels: List<Item> }

// All that's amiss in a ledger's scans. `mismatched` and `short` go by position in those. The
// suspects are some things and the containers around them, and only their strays are known.
pub type Signs {
  suspects: Set<Item>,
  mismatched: Map<Int, Mismatch>,
  short: Map<Int, Shortage>,
  strayed: Map<Item, Stray>,
}

pub fn Signs.of(ledger: Ledger, mismatched: Map<Int, Mismatch>, things: [Item]) -> Signs {
  suspects = Set.of(things.flat_map(item => [item] + ledger.containers_around(item)))
  strayed = strays.strays(ledger.scans, suspects)
  Signs { suspects, mismatched, short: shortages.shortages(ledger.scans, mismatched), strayed }
}

// A count is overdrawn if it would show more things to have left than it lacked, among the missing
// parcels and the containers that they may still be in. It's then only a doubt for each.
pub fn Signs.overdrawn_counts(self, ledger: Ledger, missing: [Item]) -> Set<Scan> {
  var overdrawn = Set<Scan>(), sought = Set.of(missing)

  // A container is only sought for what may still be in it, so the smallest are settled first.
  for kind in [Kind.bag, :cage, :truck] {
    for position, shortage in @short {
      count = ledger.scans[position]
      inside = shortage.inside.filter(item => sought.has(item))
      if count.item.kind != kind or inside.size <= shortage.lacking { continue }
      would_have_left = inside.count(item => {
        @own_parting(ledger, overdrawn, item)?.last_sure.position is some(sure)
          and sure < position
          and not shortage.is_explained_without(item)
      })

      if would_have_left > shortage.lacking { overdrawn.add(count) }
    }

    for item in sought.keys() {
      if ledger.holder(item) is some(container)
          and container.kind == kind
          and @own_parting(ledger, overdrawn, item)?.is_settled() == false {
        sought.add(container)
      }
    }
  }

  overdrawn
}

// Has an entry for each suspect that has been scanned.
pub fn Signs.own_partings(self, ledger: Ledger, overdrawn: Set<Scan>) -> Map<Item, Parting> {
  found = @suspects.keys().filter_map(item => @own_parting(ledger, overdrawn, item))
  Map.of(found, parting => (parting.item, parting))
}

// How the item stands with the container that it's directly in, or was when that was found empty.
fn Signs.own_parting(self, ledger: Ledger, overdrawn: Set<Scan>, item: Item) -> Parting? {
  if @strayed.get(item) is some(stray) {
    since = @watch_container(ledger.scans, overdrawn, item, stray.found, stray.container)
    return Parting { ..since, stray }
  }

  own = try ledger.last_direct(item)
  container = (ledger.holder(item) else ledger.missed_from(item))
    else return Parting { item, last_sure: own, absence: none }
  @watch_container(ledger.scans, overdrawn, item, own, container)
}

// Follows what happened to a container after the scan `own`, which read the item in it.
fn Signs.watch_container(
  self,
  scans: [Scan],
  overdrawn: Set<Scan>,
  item: Item,
  own: Sighting,
  container: Item,
) -> Parting {
  var parting = Parting { item, last_sure: own, absence: none }
  for position in own.position + 1..scans.size {
    scan = scans[position]
    is_counted = scan.item == container and scan.action is :counted(_)
    if not is_counted and scan.action != :unpacked(container) { continue }
    here = Sighting { scan, position, evidence: :assumed(container) }
    shortage: read Shortage? = @short.get(position)

    // A count that's too high means that the record is incomplete, so it settles nothing.
    if @mismatched.get(position) is some(:miscount(_, _)) and shortage is none { continue }
    if is_counted and shortage is none {
      parting = Parting { item, last_sure: here, absence: none }
    } else if not parting.is_certain() {
      is_certain = shortage?.is_explained_without(item) == false and not overdrawn.has(scan)
      parting.absence = Absence { container, noticed: here, is_certain }
    }

    if scan.action == :counted(0) { break }
  }

  parting
}
