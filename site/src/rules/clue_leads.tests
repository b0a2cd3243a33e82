import random
import ./examples {
  Step, all_named, clues_in, counting_day, crowd, leads_in, named, places_and_whys, scans_from,
  scans_in,
}
import ./history { History }
import ./model
import ./scans { Scan }
import ./search { strongest }

fn leads_after(lines: Str) -> List<Text> {
  start = "07:00 pack P1 BAG1 Ripon\n08:00 pack BAG1 VAN1 Leeds\n08:00 pack P2 VAN1 Leeds\n09:00 seen VAN1 York\n"
  places_and_whys(strongest(leads_in(scans_in(start + lines))))
}

test "if nothing was opened, look where the trail ends" {
  expect leads_after("") == ["York trail_ends", "Ripon own_last_scan"]
}

test "if the bag was certainly gone, look along the way, and no further" {
  expect leads_after("10:00 count VAN1 1 Hull\n11:00 seen VAN1 Derby")
    == ["Leeds last_together", "Hull first_missed", "Ripon own_last_scan", "York passed_through"]
}

test "if it was only left behind, look in the van too" {
  expect leads_after("10:00 unpack P2 VAN1 Hull\n11:00 seen VAN1 Derby") == [
    "Leeds last_together",
    "Derby may_be_inside",
    "Hull first_missed",
    "Ripon own_last_scan",
    "York passed_through",
  ]
}

test "a missing parcel that was ever scanned has somewhere to be looked for" (steps: List<Step>) {
  scans = scans_from(steps)
  found = strongest(leads_in(scans))
  expect found.is_empty() == not scans.any(scan => scan.reads(named("P1")))
  expect Set.of(found.map(lead => lead.place())).size == found.size
}

test "a parcel isn't sought where it was before it was really scanned somewhere else" {
  expect leads_after("09:05 seen P1 York\n10:00 count VAN1 1 Hull")
    == ["York scanned_since", "Hull first_missed"]
}

test "nor where its bag's cage was, before the bag was really scanned somewhere else" {
  log = """
    07:00 pack P1 BAG1 Ripon
    07:30 pack BAG1 CAGE1 Leeds
    08:00 pack CAGE1 VAN1 Leeds
    09:00 seen VAN1 York
    09:05 seen BAG1 York
    10:00 empty VAN1 Hull
    """
  expect places_and_whys(strongest(leads_in(scans_in(log))))
    == ["York scanned_since", "Hull first_missed", "Ripon own_last_scan"]
}

test "a parcel's real scan comes before a bag that has no place" {
  expect places_and_whys(strongest(leads_in(scans_in("07:00 pack P1 BAG1\n08:00 seen P1 York"))))
    == ["York scanned_since"]
}

// The leads that a parcel should have by the slow model, given what its clue says was lost.
fn expected_leads(
  log: [Scan],
  parcel: Item,
  lost: Item,
  missing: [Item] = [],
) -> List<(Why, Scan)> {
  sure = model.last_sure(log, lost) else panic("what's lost has been scanned")
  (missed, is_astray) =
    (model.missed_at(log, lost, missing: missing), model.scan_astray(log, lost) is not none)
  main: Why = if is_astray {
    :strayed
  } else if missed is none {
    :trail_ends
  } else {
    :last_together
  }

  var all: List<(Why, Scan)> = [(main, log[sure])]
  if main != :trail_ends
      and not model.has_left(log, lost, missing: missing)
      and model.last_seen(log, lost) is some(last) {
    all.push((:may_be_inside, last.scan))
  }

  if missed is some(noticed) {
    all.push((:first_missed, log[noticed]))
    for stop in trails.stops(trails.trail(log, lost)) {
      if sure < stop.last.position and stop.first.position < noticed {
        all.push((:passed_through, stop.first.scan))
      }
    }
  }

  inside = [parcel] + Ledger.after(log).containers_around(parcel).filter(it => it.fits_in(lost))
  if log.last_where(scan => model.is_named(scan) and inside.any(it => scan.reads(it)))
      is some(latest) {
    all.retain(((why, scan)) => if why == :strayed {
      model.overtaking(log, parcel, scan) is none
    } else {
      scan.time >= latest.time or scan.place == latest.place
    })

    if all.first()?.0 != main { all.insert(0, (:scanned_since, latest)) }
  }

  if parcel != lost and model.last_read(log, parcel) is some(own) {
    all.push((:own_last_scan, own.scan))
  }

  model.later_strays(log, parcel, lost, missing).map(scan => (Why.strayed_later, scan)) + all
}

// P1 goes to York three containers deep, with something else in each, and then the steps follow.
fn crowded_journey_and(steps: [Step]) -> List<Scan> {
  start = """
    1969-12-31
    07:00 pack P1 BAG1 Ripon
    07:00 pack P2 BAG1
    08:00 pack BAG1 CAGE1 Leeds
    08:00 pack P3 CAGE1
    08:20 pack CAGE1 VAN1
    08:20 pack CAGE2 VAN1
    09:00 seen VAN1 York
    """
  History.of(scans_in(start) + scans_from(steps)).scans
}

// Returns the kind of each lead, with the kind of thing that was lost.
fn check_leads(log: [Scan]) -> List<(Why, items.Kind)> {
  ledger = Ledger.after(log)
  clue = clues_in(log, [named("P1")])[0]
  found = from_clue(ledger, clue).map(lead => (lead.reason.why, lead.reason.scan))
  expect found == expected_leads(log, named("P1"), clue.parting.item)
  found.map(((why, _)) => (why, clue.parting.item.kind))
}

test "a clue's leads name the scans that the slow model does" (steps: List<Step>) {
  set_time_limit(120s)
  _ = check_leads(crowded_journey_and(steps))
}

test "that's so for each kind of lead, with each kind of thing that can be lost" {
  set_time_limit(120s)
  var rng = random.new(1), met = Map<(Why, items.Kind), Int>()
  for index in 0..2000 {
    picks = List.filled_by(4 * (1 + index % 12), _ => u8(rng.below(256)))
    steps = picks.chunks(4).map(it => Step { verb: it[0], item: it[1], other: it[2], place: it[3] })
    for pair in check_leads(crowded_journey_and(steps)) { met.get_or_insert(pair, 0) += 1 }
  }

  // A truck is in nothing, so it can only be where a trail ends. A parcel has nothing inside it.
  of_contents: List<Why> = [:scanned_since, :own_last_scan]
  in_something: List<Why> = [
    :strayed, :last_together, :may_be_inside, :first_missed, :passed_through,
  ]
  for kind in items.Kind.all {
    var possible: List<Why> = [:trail_ends]
    if kind != :parcel { possible.extend(of_contents) }
    if kind != :truck { possible.extend(in_something) }
    if kind is :parcel | :bag { possible.push(:strayed_later) }
    for why in possible { expect (met.get((why, kind)) else 0) >= 5 }
  }
}

test "that's so with several missing too, on days whose counts are often short" {
  set_time_limit(120s)
  for seed in 0..1500 {
    (log, missing) = (counting_day(seed).scans, all_named(crowd[..2 + seed % 5]))
    ledger = Ledger.after(log)
    for clue in clues_in(log, missing) {
      for parcel in clue.parcels {
        found = from_clue(ledger, clue).filter(lead => lead.parcel == parcel)
        expect found.map(lead => (lead.reason.why, lead.reason.scan))
          == expected_leads(log, parcel, clue.parting.item, missing: missing)
      }
    }
  }
}
