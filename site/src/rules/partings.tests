import ./examples { Step, all_named, clues_in, counting_day, crowd, named, scans_from, scans_in }
import ./history { History }
import ./model

// Describes P1's parting by line numbers, after three lines that put it in a bag in a van.
fn parting_after(lines: Str) -> Text {
  start = "08:00 pack P1 BAG1 Leeds\n08:00 pack P2 BAG1\n08:10 pack BAG1 VAN1\n"
  parting = clues_in(History.of(scans_in(start + lines)).scans, [named("P1")])[0].parting
  since = "{parting.item.name} {parting.last_sure.scan.line}"
  absence = parting.absence else return "{since} ends"
  "{since}-{absence.noticed.scan.line} {if absence.is_certain { "left" } else { "may have left" }} {absence.container.name}"
}

test "with nothing opened, the trail ends with the outermost container" {
  expect parting_after("09:00 seen VAN1 York") == "VAN1 4 ends"
  expect parting_after("09:00 unpack BAG1 VAN1\n10:00 seen VAN1 Hull") == "BAG1 4 ends"
  expect parting_after("09:00 unpack P1 BAG1\n10:00 empty BAG1") == "P1 4 ends"
}

test "a parcel that isn't scanned out of an opened bag may have left it" {
  expect parting_after("09:00 unpack P2 BAG1") == "P1 1-4 may have left BAG1"
}

test "a whole bag can part company with its van" {
  expect parting_after("09:00 seen VAN1 York\n09:10 empty VAN1\n09:20 empty VAN1")
    == "BAG1 3-5 left VAN1"
}

test "a bag that's known to be lost matters more than its having been opened" {
  expect parting_after("08:20 unpack P2 BAG1\n09:00 empty VAN1") == "BAG1 4-5 left VAN1"
}

test "the first short count is when it was missed" {
  expect parting_after("09:00 count BAG1 1\n10:00 unpack P2 BAG1\n11:00 empty BAG1")
    == "P1 1-4 left BAG1"
}

test "a full count narrows the search, and clears an earlier doubt" {
  expect parting_after("09:00 count BAG1 2\n10:00 count BAG1 1") == "P1 4-5 left BAG1"
  expect parting_after("09:00 unpack P2 BAG1\n10:00 count BAG1 1") == "VAN1 3 ends"
}

test "a count that's too high doesn't vouch for the parcel" {
  expect parting_after("09:00 count BAG1 19\n10:00 empty BAG1") == "P1 1-5 left BAG1"
}

test "parcels that went missing together share a clue" {
  scans = scans_in("07:00 seen P3 Hull\n08:00 pack P1 BAG1\n08:00 pack P2 BAG1")
  found = clues_in(scans, all_named(["P3", "P1", "P9", "P2"]))
  expect found.map(clue => clue.parcels) == [[named("P1"), named("P2")], [named("P3")]]
}

test "each missing parcel that was ever scanned is in one clue" (steps: List<Step>) {
  scans = scans_from(steps)
  found = clues_in(scans, all_named(["P1", "P2", "P3"]))
  for parcel in [named("P1"), named("P2"), named("P3")] {
    expected = if scans.any(scan => scan.reads(parcel)) { 1 } else { 0 }
    expect found.count(clue => clue.parcels.has(parcel)) == expected
  }

  for clue in found {
    if clue.parting.absence is some(absence) {
      expect clue.parting.last_sure.position < absence.noticed.position
    }
  }
}

// The same, where the van has been seen at York.
fn parting_at_york(lines: Str) -> Text { parting_after("08:20 seen VAN1 York / {lines}") }

test "a short count is only a doubt if the bag's other parcel is scanned away, before or after" {
  line = each("seen P2 Hull", "pack P2 BAG2 Hull", "unpack P2 BAG2 Hull")
  expect parting_at_york("09:00 count BAG1 1 / 10:00 {line}") == "P1 1-5 may have left BAG1"
  expect parting_at_york("08:30 seen P2 Hull / 09:00 count BAG1 1") == "P1 1-6 may have left BAG1"
}

test "a scan that isn't away from the bag explains no count" {
  line = each(
    "seen P2 York",
    "pack P2 BAG2",
    "unpack P2 BAG1 Hull",
    "unpack P2 VAN1 Hull",
    "pack P2 BAG1 Hull",
    "unpack P2 BAG1 York / 11:00 seen P2 Hull",
    "pack P3 BAG1 York / 11:00 seen P3 Hull",
  )
  expect parting_at_york("09:00 count BAG1 1 / 10:00 {line}") == "P1 1-5 left BAG1"
}

test "nothing is away from a bag whose place isn't known" {
  log = scans_in("08:00 pack P1 BAG1\n08:00 pack P2 BAG1\n09:00 count BAG1 1\n10:00 seen P2 Hull")
  expect clues_in(log, [named("P1")])[0].parting.is_certain()
}

test "it takes just as many other things as the count lacked, and each counts once" {
  (count, later, expected) = each(
    (1, "seen P2 Hull / 11:00 seen P2 Derby", "left"),
    (1, "seen P2 Hull / 11:00 seen P3 Derby", "may have left"),
    (2, "seen P2 Hull / 11:00 seen P3 Derby", "left"),
  )
  expect parting_at_york("08:30 pack P3 BAG1 / 09:00 count BAG1 {count} / 10:00 {later}")
    == "P1 1-6 {expected} BAG1"
}

test "an empty scan is never explained, and settles a count that was" {
  expect parting_at_york("08:30 seen P2 Hull / 09:00 empty BAG1") == "P1 1-6 left BAG1"
  expect parting_at_york("08:30 seen P2 Hull / 09:00 count BAG1 1 / 10:00 empty BAG1")
    == "P1 1-7 left BAG1"
}

test "a van's short count is explained by any scan that reads its other bag elsewhere" {
  line = each("seen BAG2", "count BAG2 5", "pack P3 BAG2")
  expect parting_at_york("08:30 pack BAG2 VAN1 / 09:00 count VAN1 1 / 10:00 {line} Hull")
    == "BAG1 3-6 may have left VAN1"
}

type FewSteps = List<Step> where it.size <= 12

test "a clue is certain just when the slow model says that a count shows it" (
  before: FewSteps,
  after: FewSteps,
) {
  set_time_limit(120s)
  (first, second, container) =
    each(("P1", "P2", "BAG1"), ("BAG1", "P3", "CAGE1"), ("CAGE1", "BAG2", "VAN1"))
  start = "1969-12-31 08:00 pack {first} {container} Leeds\n08:00 pack {second} {container}"
  later = scans_from(after).map(scan => Scan { ..scan, time: scan.time + 2h })
  count = scans_in("01:00 count {container} 1")
  whole = History.of(scans_in(start) + scans_from(before) + count + later).scans
  for last in 1..whole.size {
    log = whole[..=last]
    parting = clues_in(log, [named(first)])[0].parting
    expect (parting.item.name == first and parting.is_certain())
      == model.has_left(log, named(first))
  }
}

test "the clues never say for certain that more things left at one count than it lacked" {
  set_time_limit(120s)
  for seed in 0..3000 {
    log = counting_day(seed).scans
    certain =
      clues_in(log, all_named(crowd[..2 + seed % 5])).filter(clue => clue.parting.is_certain())
    counts = certain.filter_map(clue => clue.parting.absence?.noticed.scan)
    for count in counts {
      expect counts.count(it => it == count) <= -model.surplus_at(log, count)
    }
  }
}

test "with several missing, each is certainly lost just where the slow model says" {
  set_time_limit(120s)
  var doubted = Map<items.Kind, Int>()
  for seed in 0..3000 {
    (log, missing) = (counting_day(seed).scans, all_named(crowd[..2 + seed % 5]))
    for clue in clues_in(log, missing) {
      (parting, item) = (clue.parting, clue.parting.item)
      is_sure = parting.is_certain() or parting.stray is not none
      for parcel in clue.parcels {
        expect model.surely_lost(log, parcel, missing) == if is_sure { item } else { none }
      }

      expect parting.is_certain() == model.has_left(log, item, missing: missing)
      expect parting.absence?.noticed.position == model.missed_at(log, item, missing: missing)
      if model.has_left(log, item) and not parting.is_certain() {
        doubted.get_or_insert(item.kind, 0) += 1
      }
    }
  }

  // Parcels, bags and cages are all put in doubt by the others that are missing.
  expect doubted.size == 3 and doubted.all((_, times) => times >= 5)
}
