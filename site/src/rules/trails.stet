// An item's trail is every scan that bears on it, whether direct or assumed.
import ./items { Item }
import ./ledger { Ledger }
import ./meaning { is_honest, is_recorded_inside, last_scan_reaches, recorded_holder }
import ./scans { Scan, Sighting }

part proofs/trails

// There's one of these for each missing parcel, so it keeps less than a ledger would.
pub fn trail(scans: [Scan], item: Item) -> List<Sighting> {
  claim every sighting in result { is_honest(sighting, scans, item) }

  // No scan that reaches the item is left out, and they're in order.
  claim every position in 0..scans.size {
    if last_scan_reaches(scans[..position + 1], item) {
      any sighting in result { sighting.position == position }
    }
  }

  claim every index in 1..result.size { result[index - 1].position < result[index].position }

  var holders = Map<Item, Item>(), around = List<Item>(), sightings = List<Sighting>()
  for position, scan in scans {
    invariant is_kept_for(item, holders, scans[..position])
    invariant every other: Item { around.has(other) == is_held_in(holders, item, other) }

    // Most scans are of other parcels, which can't change what's around this.
    if scan.item == item or item.fits_in(scan.item) {
      move(edit holders, scan)
      around = containers_in(holders, item)
    }

    proof holds_as_recorded(holders, scans[..position + 1], item, item)
    if scan.reads(item) {
      sightings.push(Sighting { scan, position, evidence: :direct })
    } else if around.first_where(container => scan.reads(container)) is some(via) {
      sightings.push(Sighting { scan, position, evidence: :assumed(via) })
    }
  }

  sightings
}

fn move(edit holders: Map<Item, Item>, scan: Scan) {
  match scan.action {
    :packed(holder) | :supposed(holder) => holders[scan.item] = holder
    :unpacked(_) => _ = holders.swap_remove(scan.item)
    :counted(0) => holders.retain((_, holder) => holder != scan.item)
    :counted(_) | :seen => {}
  }
}

// They're from the innermost outward.
fn containers_in(holders: Map<Item, Item>, item: Item) -> List<Item> {
  proved require every inner, holder in holders { inner.fits_in(holder) }
  claim every other: Item { result.has(other) == is_held_in(holders, item, other) }

  holder = holders.get(item) else return []
  [holder] + containers_in(holders, holder)
}

// The scan that found a container empty, and so made the outline fall back from this sighting.
pub fn disproof(scans: [Scan], item: Item, sighting: Sighting) -> Scan? {
  var ledger = Ledger.after(scans[..=sighting.position])
  for scan in scans[sighting.position + 1..] {
    ledger.add(scan)
    if ledger.last_sighting(item) is some(shown) and shown.position < sighting.position {
      return scan
    }
  }

  none
}

// Sightings in a row that say the same thing. Each direct one is a stop by itself.
pub data Stop { first: Sighting, last: Sighting, count: Int }

pub fn stops(sightings: [Sighting]) -> List<Stop> {
  // No sighting is lost, and an assumed one is never folded into a stop that says it was scanned.
  claim result.sum(stop => stop.count) == sightings.size
  claim result.filter(stop => stop.first.evidence == :direct)
    == sightings
      .filter(it => it.evidence == :direct)
      .map(it => Stop { first: it, last: it, count: 1 })

  var found = List<Stop>()
  for sighting in sightings {
    if edit found.last() is some(stop) and repeats(stop.last, sighting) {
      stop.last = sighting
      stop.count += 1
    } else {
      found.push(Stop { first: sighting, last: sighting, count: 1 })
    }
  }

  found
}

fn repeats(earlier: Sighting, later: Sighting) -> Bool {
  later.evidence != :direct
    and later.evidence == earlier.evidence
    and later.scan.place == earlier.scan.place
}
