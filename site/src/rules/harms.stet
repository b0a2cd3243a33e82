// The things that would mislead a clerk, each proved never to happen. They're worded from the
// clerk's side, so that a slip in meaning.stet can't hide them.
import ./candidates { Candidate }
import ./clue_leads { from_clue }
import ./history { History }
import ./inquiry { Inquiry }
import ./items { Item }
import ./lead_specs { is_stray_overtaken }
import ./leads
import ./ledger { Ledger }
import ./meaning {
  is_in_order, is_recorded_inside, last_scan_reaches, recorded_holder, still_places,
}
import ./partings { Clue }
import ./rooms { HighCount, Room, rooms, with_crowding }
import ./scans { Scan }
import ./search { Place, places_for, places_to_search }
import ./suggestions { suggestions }
import ./theories { Dismissal, Theory }
import ./ticks { Tick, is_covered }
import ./trails { trail }
import ./trials { Trial }

part proofs/harms

pub proof fn is_never_in_two_containers(ledger: Ledger, item: Item, first: Item, second: Item) {
  claim if ledger.contents(first).has(item) and ledger.contents(second).has(item) {
    first == second
  }
}

// Between being unpacked and being put into something again, a parcel inherits nothing.
pub proof fn inherits_nothing_once_unpacked(scans: [Scan], item: Item, unpacked: Size, end: Size) {
  require unpacked < end <= scans.size
  require scans[unpacked].item == item and scans[unpacked].action is :unpacked(_)
  require every later in unpacked..end { not puts_away(scans[later], item) }
  claim every sighting in trail(scans, item) {
    if sighting.position == end - 1 { sighting.evidence == :direct }
  }

  stays_loose(scans, item, unpacked, end)
}

// Nor does it inherit anything before it's first put into something.
pub proof fn inherits_nothing_until_packed(scans: [Scan], item: Item, end: Size) {
  require end <= scans.size
  require every earlier in 0..end { not puts_away(scans[earlier], item) }
  claim every sighting in trail(scans, item) {
    if sighting.position == end - 1 { sighting.evidence == :direct }
  }

  stays_loose(scans, item, 0, end)
}

// No theory can make it look as if something had really been scanned when it wasn't.
pub proof fn theory_invents_no_sighting(theory: Theory, record: History, item: Item) {
  claim every sighting in trail(theory.applied_to(record), item) {
    record.scans.has(sighting.scan) and (sighting.evidence == :direct) == sighting.scan.reads(item)
  }
}

// The outline never shows anything older than a sighting in the trail, unless a container around
// the thing has since been found empty, or a theory has since moved something.
pub proof fn shows_no_stale_sighting(ledger: Ledger, item: Item, position: Size) {
  require position < ledger.scans.size and last_scan_reaches(ledger.scans[..position + 1], item)
  require every later in position + 1..ledger.scans.size {
    not unsettles(ledger.scans, later, item)
  }

  claim ledger.last_sighting(item) is some(shown) and shown.position >= position

  places_at_first(ledger.scans[..position + 1], item)
  stays_fresh(ledger, item, position, position + 1)
}

// Nor does it ever say that a thing is somewhere on the word of a container that it's no longer in.
pub proof fn assumes_nothing_from_an_old_container(ledger: Ledger, item: Item) {
  claim if ledger.last_sighting(item) is some(shown) and shown.evidence is :assumed(via) {
    is_recorded_inside(ledger.scans, item, via)
  }
}

// No pile of weaker leads sends the clerk anywhere else before the place where a lone parcel, or
// its container, was really scanned astray. Only a later real scan somewhere else can.
pub proof fn stray_is_searched_first(ledger: Ledger, clue: Clue) {
  require clue.parcels.size == 1
  require not is_stray_overtaken(clue.parting, ledger.scans, clue.parcels[0])
  claim if clue.parting.stray?.found.scan.place is some(place) {
    places_to_search(from_clue(ledger, clue), []).first()?.name == place
  }

  best_lead_is_first(from_clue(ledger, clue), clue.parcels[0])
}

// Once a parcel has really been scanned somewhere, no clue, even a stray, sends the clerk back to
// an earlier place, unless the parcel or a container around it has been scanned there since.
pub proof fn passes_over_no_real_scan(ledger: Ledger, clue: Clue, lead: leads.Lead, real: Size) {
  require is_in_order(ledger.scans) and from_clue(ledger, clue).has(lead)
  require real < ledger.scans.size and ledger.scans[real].reads(lead.parcel)
  require ledger.scans[real].place is not none and not ledger.scans[real].is_place_guessed
  claim lead.reason.scan.time >= ledger.scans[real].time or any since in real..ledger.scans.size {
    ledger.scans[since].place == lead.reason.scan.place and any item: Item {
      ledger.scans[since].reads(item)
        and (item == lead.parcel or is_recorded_inside(ledger.scans, lead.parcel, item))
    }
  }
}

// However the leads change after a tick, a place that's shown as searched lists no parcel and no
// theory that it didn't list when it was ticked. It may have been ticked for each parcel in turn.
pub proof fn tick_hides_nothing_new(ticked: [Place], all: [leads.Lead], place: Place) {
  require every then in ticked { then.tick() returns _ }
  require places_to_search(all, ticked.map(it => it.tick())).has(place) and place.is_searched
  claim every lead in place.leads {
    any then in ticked { then.name == place.name and lists(then, lead) }
  }

  proof covers_only_what_was_listed(ticked, place)
}

// The same goes for a place in one parcel's list.
pub proof fn tick_hides_nothing_new_for(
  parcel: Item,
  ticked: [Place],
  whole: [Place],
  place: Place,
) {
  require every then in ticked { then.tick() returns _ }
  require places_for(parcel, whole, ticked.map(it => it.tick())).has(place) and place.is_searched
  claim every lead in place.leads {
    any then in ticked { then.name == place.name and lists(then, lead) }
  }

  proof covers_only_what_was_listed(ticked, place)
}

// Ticking or unticking a place in one parcel's list does just that for the parcel, and never calls
// off the search for another, or loses another's tick.
pub proof fn tick_is_for_one_parcel(
  saved: Inquiry,
  whole: [Place],
  parcel: Item,
  place: Place,
  is_searched: Bool,
) {
  require places_for(parcel, whole, saved.ticks).has(place)
  require ticks_after(saved, place, parcel, is_searched) returns _

  spec after = ticks_after(saved, place, parcel, is_searched)
  claim every lead in place.leads { is_covered(after, place.name, lead) == is_searched }
  claim every name: Text, lead: leads.Lead {
    if name != place.name or lead.parcel.name != parcel.name {
      is_covered(after, name, lead) == is_covered(saved.ticks, name, lead)
    }
  }
}

// A customer is told of each place that the whole list has for their parcel, with the reason and
// points that it has there, and of nobody else's. A place that's searched for all is for them too.
pub proof fn tells_a_customer_what_the_whole_list_does(
  all: [leads.Lead],
  ticks: [Tick],
  parcel: Item,
) {
  spec whole = places_to_search(all, ticks)

  require places_to_search(all, ticks) returns _ and places_for(parcel, whole, ticks) returns _

  spec own = places_for(parcel, whole, ticks)
  claim every full in whole {
    every lead in full.leads {
      if lead.parcel == parcel {
        any place in own {
          place.name == full.name
            and place.leads == [lead]
            and place.points == lead.reason.why.points
            and (place.is_searched or not full.is_searched)
        }
      }
    }
  }

  claim every place in own {
    every lead in place.leads {
      lead.parcel == parcel and all.has(lead) and lead.place() == place.name
    }
  }

  prove every full in whole {
    every lead in full.leads {
      if lead.parcel == parcel { full.leads.filter(it => it.parcel == parcel) == [lead] }
    }
  } by {
    has_one_lead_for(full.leads, parcel)
  }
}

// One extra parcel never sends the clerk confidently after two. `supposed` has each thing that the
// count supports a theory about, and each strong suggestion is counted as another thing.
pub proof fn backs_no_more_than_its_room(
  counts: [HighCount],
  tried: [Trial],
  found: [Candidate],
  dismissed: [Dismissal],
  room: Room,
) {
  spec all = rooms(counts, tried)

  require all.has(room) and suggestions(found, all, dismissed) returns _
  require every trial in tried { with_crowding(trial, all) returns _ }

  spec supported = tried.filter(
    trial => trial.supporting_counts().has(room.count)
      and with_crowding(trial, all).verdict() == :supported
  )
  spec strong = suggestions(found, all, dismissed)
    .count(it => it.is_strong() and it.candidate.counts.has(room.count))
  claim every trial in supported { room.supposed.has(trial.theory.item) }
  claim strong + (if supported.is_empty() { 0 } else { room.supposed.size }) <= room.size
  claim any count in counts {
    count.scan == room.count and room.size <= max(0, count.surplus)
  }

  prove strong <= max(0, room.size - room.supposed.size)
}

fn ticks_after(saved: Inquiry, place: Place, parcel: Item, is_searched: Bool) -> List<Tick> {
  var after = saved
  after.mark_searched(place, parcel, is_searched)
  after.ticks
}

spec fn lists(place: Place, lead: leads.Lead) -> Bool {
  place.leads.any(it => it.parcel.name == lead.parcel.name)
    and every theory in lead.reason.theories {
      place.leads.any(it => it.reason.theories.has(theory))
    }
}

spec fn unsettles(scans: [Scan], position: Int, item: Item) -> Bool {
  scan = scans[position]
  not scan.is_real()
    or (scan.action == :counted(0) and is_recorded_inside(scans[..position], item, scan.item))
}

spec fn puts_away(scan: Scan, item: Item) -> Bool {
  scan.item == item and scan.action is :packed(_) | :supposed(_)
}
