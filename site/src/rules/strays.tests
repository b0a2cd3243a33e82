// Holds the search list to the README's rule on straying, by a slow model of that rule. These
// tests try many histories without a browser, and ../drawn.tests tries fewer on the page itself.
import ./examples { Step, all_named, leads_in, losses_in, named, places_in, scans_from, scans_in }
import ./history { History }
import ./model { innermost_astray, overtaking, scan_astray }

// The histories that lead up to the last step, after P1 has been put three containers deep.
fn histories(steps: [Step]) -> List<List<Scan>> {
  start = scans_in(
    "1969-12-31\n08:00 pack P1 BAG1 Leeds\n08:00 pack P2 BAG1\n08:10 pack BAG1 CAGE1\n08:20 pack CAGE1 VAN1"
  )
  log = History.of(start + scans_from(steps)).scans
  List.filled_by(log.size, last => log[..=last].list())
}

test "the search starts where something strayed, or from a scan that overtook it" (
  steps: List<Step>,
) {
  set_time_limit(120s)
  for log in histories(steps) {
    astray = innermost_astray(log, named("P1")) else continue
    scan = overtaking(log, named("P1"), astray) else astray
    first = places_in(log)[0]
    expect first.name == scan.place and first.leads.map(lead => lead.reason.scan) == [scan]
  }
}

// This goes by the scans alone, and not by which thing the clue is about.
test "the last stray around a parcel is listed, unless the parcel is known not to have been there" (
  steps: List<Step>,
) {
  set_time_limit(120s)
  parcel = named("P1")
  for log in histories(steps) {
    chain = [parcel] + Ledger.after(log).containers_around(parcel)
    all = chain.filter_map(item => scan_astray(log, item))
    astray = log.last_where(scan => all.has(scan)) else continue
    inside = chain[..chain.find_where(item => scan_astray(log, item) == astray) else 0]
    if overtaking(log, parcel, astray) is none and not inside.any(it => model.has_left(log, it)) {
      expect places_in(log).any(place => place.name == astray.place)
    }
  }
}

test "nothing is said to have been with its container where it strayed" (steps: List<Step>) {
  set_time_limit(120s)
  for log in histories(steps) {
    for lead in places_in(log).flat_map(place => place.leads) {
      if lead.reason.why == :last_together { expect scan_astray(log, lead.reason.item) is none }
    }
  }
}

test "no place is said to have a stray unless it does" (steps: List<Step>) {
  set_time_limit(120s)
  for log in histories(steps) {
    found = places_in(log).flat_map(place => place.leads)
    expect found.any(lead => lead.reason.why == :strayed)
      == (innermost_astray(log, named("P1")) is some(astray)
        and overtaking(log, named("P1"), astray) is none)
  }
}

test "counting, filling or opening a container with no place given never changes its straying" (
  steps: List<Step>,
) {
  set_time_limit(120s)
  for log in histories(steps) {
    for suspect in all_named(["BAG1", "CAGE1"]) {
      before = strays(log, Set.of([suspect])).get(suspect)
      for line in ["count {suspect.name} 7", "pack P9 {suspect.name}", "unpack P2 {suspect.name}"] {
        longer = History.of(log + scans_in("1970-01-09 09:00 {line}")).scans
        expect strays(longer, Set.of([suspect])).get(suspect) == before
      }
    }
  }
}

// The best lead for P1, after it has gone to York in a bag in a cage in a van.
fn best_after(lines: Str) -> Text {
  start =
    "07:00 pack P1 BAG1 Leeds / 07:00 pack P2 BAG1 / 07:10 pack BAG1 CAGE1 / 07:20 pack CAGE1 VAN1"
  log = History.of(scans_in("{start} / 08:00 seen VAN1 York / {lines}")).scans
  best = places_in(log)[0].leads[0]
  "{best.place()} {best.reason.item.name} {best.reason.why.name}"
}

test "any scan that reads a container can show that it strayed" {
  line = each("seen BAG1", "unpack P2 BAG1", "pack P3 BAG1", "count BAG1 2", "count BAG1 3")
  expect best_after("09:00 {line} Hull") == "Hull BAG1 strayed"
}

test "a thing that's packed or unpacked somewhere else hasn't strayed" {
  expect best_after("09:00 unpack BAG1 CAGE1 Hull") == "Hull BAG1 trail_ends"
  expect best_after("09:00 pack BAG1 VAN2 Hull / 10:00 seen VAN2 Derby") == "Derby VAN2 trail_ends"
}

test "only the last scan to name a place for a thing counts, or a later one that moves it" {
  expect best_after("09:00 seen BAG1 Hull / 10:00 seen BAG1 York") == "York VAN1 trail_ends"
  expect best_after("09:00 seen BAG1 Hull / 10:00 pack P3 BAG1") == "Hull BAG1 strayed"
  expect best_after("09:00 seen BAG1 Hull / 10:00 unpack BAG1 CAGE1") == "Hull BAG1 trail_ends"
  expect best_after("09:00 seen BAG1 Hull / 10:00 pack BAG1 CAGE1") == "Hull BAG1 scanned_since"
}

test "only the container's next sighting clears a stray, even if it's assumed" {
  expect best_after("09:00 seen P1 Hull / 10:00 seen VAN1 Hull") == "Hull VAN1 trail_ends"
  expect best_after("09:00 seen P1 Hull / 10:00 seen VAN1 Derby / 11:00 seen VAN1 Hull")
    == "Hull P1 strayed"
}

test "a right count clears a stray, while it's still recorded inside" {
  expect best_after("09:00 seen P1 Hull / 10:00 count BAG1 2 York") == "York VAN1 trail_ends"
  expect best_after("09:00 seen P1 Hull / 10:00 count BAG1 2") == "Hull P1 scanned_since"
  expect best_after("09:00 seen P1 Hull / 10:00 count BAG1 3 York") == "Hull P1 strayed"
  expect best_after("09:00 seen P1 Hull / 10:00 empty BAG1 York / 11:00 empty BAG1 York")
    == "Hull P1 strayed"
}

test "a container isn't assumed to be where it was found not to be" {
  expect best_after("09:00 empty VAN1 York / 10:00 seen P1 York") == "York P1 strayed"
  expect best_after("09:00 empty VAN1 York / 10:00 seen P1 Leeds") == "Leeds CAGE1 last_together"
}

test "a later scan of the parcel or its bag, somewhere else, overtakes a strayed cage" {
  label = each("P1", "BAG1")
  stray = "09:00 seen CAGE1 Hull / 10:00 seen VAN1 Derby"
  expect best_after("{stray} / 10:05 seen {label} Derby") == "Derby {label} scanned_since"
  expect best_after(
    "{stray} / 10:05 seen {label} Derby / 11:00 seen VAN1 Hull / 11:05 seen {label} Hull"
  ) == "Hull {label} scanned_since"
}

test "a scan at the stray's place, with its time or with no place overtakes nothing" {
  line = each(
    "09:05 seen P1 Hull",
    "09:00 seen VAN1 Derby / 09:00 seen P1 Derby",
    "10:00 seen VAN1 Derby / 10:05 count BAG1 2",
  )
  expect best_after("09:00 seen CAGE1 Hull / {line}") == "Hull CAGE1 strayed"
}

test "the innermost stray counts" {
  expect best_after("09:00 seen BAG1 Hull / 10:00 seen CAGE1 Derby") == "Hull BAG1 strayed"
}

test "a strayed cage is followed unless the parcel is known to have left it" {
  expect best_after("08:30 unpack P2 BAG1 / 09:00 seen CAGE1 Hull") == "Hull CAGE1 strayed"
  expect best_after("09:00 seen CAGE1 Hull / 10:00 empty VAN1 York") == "Hull CAGE1 strayed"
  expect best_after("08:30 count BAG1 1 / 09:00 seen CAGE1 Hull") == "Leeds P1 last_together"
  expect best_after("08:20 seen P2 Derby / 08:30 count BAG1 1 / 09:00 seen CAGE1 Hull")
    == "Hull CAGE1 strayed"
  expect best_after("09:00 empty CAGE1 Hull") == "Leeds BAG1 last_together"
}

test "a parcel has the same leads whichever others are missing, unless they overdraw a count" (
  steps: List<Step>,
) {
  set_time_limit(120s)
  parcels = [named("P3"), named("P2"), named("P1")]
  for log in histories(steps) {
    if losses_in(log, parcels).overdrawn.size > 0 { continue }
    together = leads_in(log, missing: parcels)
    for parcel in parcels {
      expect together.filter(lead => lead.parcel == parcel) == leads_in(log, missing: [parcel])
    }
  }
}
