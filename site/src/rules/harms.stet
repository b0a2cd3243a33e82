// The things that would mislead a clerk, each proved never to happen. They're worded from the
// clerk's side, so that a slip in meaning.stet can't hide them.
import ./history { History }
import ./items { Item }
import ./leads { from_clue }
import ./ledger { Ledger }
import ./meaning { is_recorded_inside, last_scan_reaches, recorded_holder, still_places }
import ./partings { Clue }
import ./scans { Scan }
import ./search { places_to_search }
import ./theories { Theory }
import ./trails { trail }

pub proof fn is_never_in_two_containers(ledger: Ledger, item: Item, first: Item, second: Item) {
  claim if ledger.contents(first).has(item) and ledger.contents(second).has(item) {
    first == second
  }
}

// Between being unpacked and being put into something again, a parcel inherits nothing.
pub proof fn inherits_nothing_once_unpacked(scans: [Scan], item: Item, unpacked: Size, end: Size) {
  require unpacked < end <= scans.size
  require scans[unpacked].item == item and scans[unpacked].action is :unpacked(_)
  require every later in unpacked..end { not puts_away(scans[later], item) }
  claim every sighting in trail(scans, item) {
    if sighting.position == end - 1 { sighting.evidence == :direct }
  }

  stays_loose(scans, item, unpacked, end)
}

// Nor does it inherit anything before it's first put into something.
pub proof fn inherits_nothing_until_packed(scans: [Scan], item: Item, end: Size) {
  require end <= scans.size
  require every earlier in 0..end { not puts_away(scans[earlier], item) }
  claim every sighting in trail(scans, item) {
    if sighting.position == end - 1 { sighting.evidence == :direct }
  }

  stays_loose(scans, item, 0, end)
}

// No theory can make it look as if something had really been scanned when it wasn't.
pub proof fn theory_invents_no_sighting(theory: Theory, record: History, item: Item) {
  claim every sighting in trail(theory.applied_to(record), item) {
    record.scans.has(sighting.scan) and (sighting.evidence == :direct) == sighting.scan.reads(item)
  }
}

// The outline never shows anything older than a sighting in the trail, unless a container around
// the thing has since been found empty, or a theory has since moved something.
pub proof fn shows_no_stale_sighting(ledger: Ledger, item: Item, position: Size) {
  require position < ledger.scans.size and last_scan_reaches(ledger.scans[..position + 1], item)
  require every later in position + 1..ledger.scans.size {
    not unsettles(ledger.scans, later, item)
  }

  claim ledger.last_sighting(item) is some(shown) and shown.position >= position

  places_at_first(ledger.scans[..position + 1], item)
  stays_fresh(ledger, item, position, position + 1)
}

// Nor does it ever say that a thing is somewhere on the word of a container that it's no longer in.
pub proof fn assumes_nothing_from_an_old_container(ledger: Ledger, item: Item) {
  claim if ledger.last_sighting(item) is some(shown) and shown.evidence is :assumed(via) {
    is_recorded_inside(ledger.scans, item, via)
  }
}

// No pile of weaker leads sends the clerk anywhere else before the place where a lone parcel, or
// its container, was really scanned astray.
pub proof fn stray_is_searched_first(ledger: Ledger, clue: Clue) {
  require clue.parcels.size == 1
  claim if clue.parting.stray?.found.scan.place is some(place) {
    places_to_search(from_clue(ledger, clue), []).first()?.name == place
  }

  best_lead_is_first(from_clue(ledger, clue), clue.parcels[0])
}

proof fn best_lead_is_first(all: [leads.Lead], parcel: Item) {
  require all.size > 0 and every lead in all { lead.parcel == parcel }
  claim places_to_search(all, []).first() is some(first) and any best in all {
    best.place() == first.name
      and every other in all { best.reason.why.points >= other.reason.why.points }
  }

  places = places_to_search(all, [])
  prove every place in places { place.leads.size == 1 } by {
    prove place.leads[0].parcel == parcel
    prove if place.leads.size > 1 { place.leads[1].parcel == parcel }
  }

  prove every place in places {
    place.points == place.leads[0].reason.why.points and not place.is_searched
  }

  prove every index in 0..places.size { places[0].points >= places[index].points }
  prove all.has(places[0].leads[0])
}

spec fn unsettles(scans: [Scan], position: Int, item: Item) -> Bool {
  scan = scans[position]
  not scan.is_real()
    or (scan.action == :counted(0) and is_recorded_inside(scans[..position], item, scan.item))
}

spec fn puts_away(scan: Scan, item: Item) -> Bool {
  scan.item == item and scan.action is :packed(_) | :supposed(_)
}

proof fn stays_loose(scans: [Scan], item: Item, start: Size, end: Size) {
  require start <= end <= scans.size
  require start == 0
    or (start < end and scans[start].item == item and scans[start].action is :unpacked(_))
  require every position in start..end { not puts_away(scans[position], item) }
  claim recorded_holder(scans[..end], item) is none

  if end > 0 and (start == 0 or end > start + 1) { stays_loose(scans, item, start, end - 1) }
}

proof fn places_at_first(scans: [Scan], item: Item) {
  decreases Int(items.Kind.truck) - Int(item.kind)
  require last_scan_reaches(scans, item)
  claim still_places(scans, scans.size - 1, item)

  if not scans[scans.size - 1].reads(item) and recorded_holder(scans, item) is some(holder) {
    places_at_first(scans, holder)
  }
}

// A real scan can only break the chain above a thing by reading a label in that chain.
proof fn places_until_replaced(scans: [Scan], item: Item, position: Size, next: Size) {
  decreases Int(items.Kind.truck) - Int(item.kind)
  require position < next < scans.size and not unsettles(scans, next, item)
  require still_places(scans[..next], position, item)
  claim still_places(scans[..next + 1], position, item)
    or still_places(scans[..next + 1], next, item)

  if not scans[position].reads(item) and recorded_holder(scans[..next], item) is some(holder) {
    places_until_replaced(scans, holder, position, next)
  }
}

proof fn stays_fresh(ledger: Ledger, item: Item, position: Size, end: Size) {
  decreases ledger.scans.size - end
  require position < end <= ledger.scans.size and still_places(ledger.scans[..end], position, item)
  require every later in end..ledger.scans.size { not unsettles(ledger.scans, later, item) }
  claim ledger.last_sighting(item) is some(shown) and shown.position >= position

  if end < ledger.scans.size {
    places_until_replaced(ledger.scans, item, position, end)
    is_replaced = still_places(ledger.scans[..end + 1], end, item)
    stays_fresh(ledger, item, if is_replaced { end } else { position }, end + 1)
  }
}
