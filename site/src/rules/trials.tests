import time
import ./examples {
  Step, all_named, label_for, labels, losses_in, named, scans_from, scans_in, unscanned_losses,
}
import ./excerpts { Index }
import ./model
import ./theory_leads
import ./trails

// Two bags are packed at Leeds. BAG1 goes to Hull, and BAG2 to York.
const morning = """
  08:00 pack P1 BAG1 Leeds
  08:00 pack P2 BAG1 Leeds
  08:05 pack P3 BAG2 Leeds
  09:00 seen BAG1 Hull
  09:00 seen BAG2 York

  """

fn at(clock: Str) -> Moment {
  time.parse("1970-01-01T{clock}:00Z") else panic("that's a time")
}

// Supposes that P1 was in BAG2.
fn trial_after(lines: Str, from: Str = "08:05", missing_count: Size = 1) -> Trial {
  try_theory(
    Theory { item: named("P1"), container: named("BAG2"), from: at(from) },
    History.of(scans_in(morning + lines)),
    unscanned_losses(missing_count),
  )
}

fn outcome(lines: Str) -> (Verdict, List<Bearing>) {
  trial = trial_after(lines)
  (trial.verdict(), trial.findings.map(it => it.point.bearing()))
}

test "with no scan either way, a theory is possible, and leads where its bag went" {
  expect outcome("") == (:possible, [])
  expect trial_after("").destination?.place == "York"
}

test "a later scan of the parcel supports a theory that has it there" {
  expect outcome(each("10:00 seen P1 York", "10:00 unpack P1 BAG2", "10:00 pack P1 VAN1 York"))
    == (:supported, [:supports])
}

test "a later scan of the parcel anywhere else contradicts it" {
  line = each(
    "10:00 seen P1 Hull",
    "10:00 seen P1 Derby",
    "10:00 unpack P1 BAG1",
    "10:00 unpack P1 BAG3",
  )
  expect outcome(line) == (:contradicted, [:against])
}

test "one too many in the new bag is support, but one too few in the old bag isn't" {
  expect outcome("10:00 count BAG2 2") == (:supported, [:supports])
  expect outcome("10:00 count BAG1 1") == (:possible, [:neutral])
}

test "a count that matches the record is against it" {
  expect outcome(each("10:00 count BAG1 2", "10:00 count BAG2 1", "10:00 empty BAG2"))
    == (:contradicted, [:against])
}

test "a bag that's unpacked without the parcel is a sign that it wasn't there" {
  expect outcome("10:00 unpack P2 BAG1") == (:possible, [:neutral])
  expect outcome("10:00 unpack P3 BAG2") == (:contradicted, [:against])
}

test "a theory leads no further than where its bag was emptied" {
  trial = trial_after("10:00 count BAG2 2\n10:10 empty BAG2 York\n11:00 seen BAG2 Derby")
  expect trial.verdict() == :mixed and trial.destination?.place == "York"
}

test "a theory ends when the parcel is next handled" {
  trial = trial_after("08:30 pack P1 BAG3 Leeds")
  expect trial.findings.map(it => it.point) == [:ends] and trial.destination is none
}

test "a parcel can't get into a bag in another town, and an earlier chance is offered" {
  trial = trial_after("", from: "09:00")
  expect trial.apart == some(("Hull", "York")) and trial.verdict() == :contradicted
  expect trial.first_chance == at("08:05") and trial_after("").first_chance is none
}

test "a chance from before the parcel was last packed isn't offered" {
  trial = trial_after(
    "10:00 pack P1 BAG3 Hull\n11:00 seen BAG2 Hull\n12:00 seen BAG2 York",
    from: "12:00",
  )
  expect trial.first_chance == at("11:00")
}

test "a count that a theory only brings nearer is support if enough parcels are missing" {
  expect trial_after("10:00 count BAG2 3", missing_count: 2).verdict() == :supported
  expect outcome("10:00 count BAG2 3") == (:possible, [:neutral])
  expect trial_after("10:00 count BAG2 2", missing_count: 0).verdict() == :supported
}

test "a bag that's only partly unpacked says nothing against it" {
  expect outcome("08:00 pack P4 BAG2 Leeds\n10:00 unpack P3 BAG2") == (:possible, [])
}

test "a theory isn't blamed for a bag that the parcel went into after it ended" {
  trial = trial_after("08:30 pack P1 BAG3 Leeds\n08:30 pack P4 BAG3\n10:00 unpack P4 BAG3")
  expect trial.findings.map(it => it.point) == [:ends]
}

test "a theory gets no credit for scans of things that it didn't move" {
  other_van = "07:00 pack P4 BAG3 Ripon\n07:10 pack BAG3 VAN1\n07:20 seen VAN1 Derby\n"
  expect outcome("{other_van}10:00 empty VAN1\n11:00 seen P4 Derby") == (:possible, [])
}

test "a bag's being empty before the theory doesn't say where it went" {
  expect trial_after("07:00 empty BAG2 Ripon").destination?.place == "York"
}

test "a chance has to last until the end of its moment" {
  expect trial_after("08:05 seen BAG2 Ripon", from: "09:00").first_chance is none
}

test "a theory only applies once both of its labels have been scanned" {
  record = History.of(scans_in(morning))
  theory = Theory { item: named("P1"), container: named("BAG2"), from: at("08:05") }
  expect theory.applies_to(record) and not Theory { ..theory, from: at("08:04") }.applies_to(record)
}

test "a theory is only judged by real scans that come after it" (
  steps: List<Step>,
  item: u8,
  container: u8,
  minute: u8,
) {
  if not label_for(item).fits_in(label_for(container)) { return }
  record = History.of(scans_from(steps))
  theory = Theory {
    item: label_for(item),
    container: label_for(container),
    from: at("00:00") + 1m * (minute % 8),
  }

  for finding in try_theory(theory, record, unscanned_losses(1)).findings {
    expect record.scans.has(finding.scan) and finding.scan.time > theory.from
  }
}

// BAG1 is packed at Leeds and goes to York in VAN1. Supposes that it changed to VAN2 there.
fn verdict_on_change_of_van(line: Str) -> Verdict {
  start =
    "08:00 pack P1 BAG1 Leeds\n08:00 pack BAG1 VAN1\n09:00 seen VAN1 York\n09:00 seen VAN2 York\n"
  theory = Theory { item: named("BAG1"), container: named("VAN2"), from: at("09:00") }
  try_theory(theory, History.of(scans_in(start + line)), unscanned_losses(1)).verdict()
}

test "a theory that moves a bag doesn't send it back to where it was packed" {
  expect verdict_on_change_of_van("10:00 seen P1 York") == :possible
}

test "a parcel that was left where its bag was packed doesn't support moving the bag" {
  expect verdict_on_change_of_van("10:00 seen P1 Leeds") == :possible
}

// Every theory that can be made at this moment.
fn theories_at(from: Moment, record: History) -> List<Theory> {
  all = all_named(labels)
  made = all.flat_map(item => all
    .filter(it => item.fits_in(it))
    .map(container => Theory { item, container, from }))
  made.filter(theory => theory.applies_to(record))
}

type FewSteps = List<Step> where it.size <= 12

// P1 goes to York three containers deep, and then the steps follow.
fn journey_and(steps: [Step]) -> List<Scan> {
  start = "1969-12-31\n08:00 pack P1 BAG1 Leeds\n08:10 pack BAG1 CAGE1\n08:20 pack CAGE1 VAN1\n"
  scans_in("{start}09:00 seen VAN1 York\n09:00 seen CAGE2 York\n09:00 seen VAN2 York")
    + scans_from(steps)
}

test "until a moved container is seen again, its parcel's place is no evidence" (steps: FewSteps) {
  set_time_limit(120s)
  record = History.of(journey_and(steps) + scans_in("12:00 seen P1 {each("Leeds", "York")}"))
  for theory in theories_at(at("11:00"), record).filter(it => it.item != named("P1")) {
    expect try_theory(theory, record, unscanned_losses(1)).findings == []
  }
}

test "a theory that only repeats the record explains nothing, and clashes with nothing" (
  steps: FewSteps,
) {
  set_time_limit(120s)
  record = History.of(journey_and(steps))
  for from in record.moments() {
    ledger = Ledger.after(record.scans.filter(scan => scan.time <= from))
    for theory in theories_at(from, record).filter(it => ledger.holder(it.item) == it.container) {
      findings = try_theory(theory, record, unscanned_losses(1)).findings
      expect findings.all(it => it.point is not :explains(_) | :clashes(_))
    }
  }
}

// P1 is recorded in BAG1 at Leeds. Supposes that it went into BAG2 there.
fn trial_of(lines: Str) -> Trial {
  record = History.of(scans_in("08:00 pack P1 BAG1 Leeds / {lines}"))
  try_theory(
    Theory { item: named("P1"), container: named("BAG2"), from: at("08:00") },
    record,
    unscanned_losses(1),
  )
}

test "a bag that has never been placed explains no place" {
  expect trial_of("08:00 pack P2 BAG2 / 10:00 seen P1 Hull").verdict() == :possible
}

test "a parcel that's scanned just ahead of the theory's bag supports it" {
  expect trial_of("08:00 seen BAG2 Leeds / 10:00 seen P1 Hull / 10:05 seen BAG2 Hull").verdict()
    == :supported
}

test "a parcel that's scanned just ahead of its own bag needs no theory" {
  lines = "08:00 seen BAG2 Leeds / 09:00 seen BAG2 Hull / 10:00 seen P1 Hull / 10:05 seen BAG1 Hull"
  expect trial_of(lines).verdict() == :possible
}

test "a count is weighed even if the bag's van wasn't scanned there" {
  start = "08:00 pack BAG1 VAN1 Leeds / 08:00 pack BAG2 VAN1 Leeds"
  expect trial_of("{start} / 10:00 count BAG2 1 York").verdict() == :supported
  expect trial_of("{start} / 10:00 empty BAG1 York").verdict() == :possible
}

test "any scan that reads a moved bag says where it was" {
  line = each("count BAG1 5", "unpack P1 BAG1", "pack P2 BAG1")
  start = "09:30 seen VAN1 Hull\n09:30 seen VAN2 Derby\n10:00 {line}"
  expect verdict_on_change_of_van("{start} Hull") == :contradicted
  expect verdict_on_change_of_van("{start} Derby") == :supported
}

// Calls `check` with each theory that moves something at York, and the scans with it and without.
fn for_each_trial(later: [Scan], check: fn(Trial, History, [Scan]), missing_count: Size = 1) {
  record = History.of(journey_and([]) + scans_in("1969-12-31 09:00 seen BAG2 York") + later)
  (from, losses) = (at("09:00") - 24h, unscanned_losses(missing_count))
  ledger = Ledger.after(record.scans.filter(scan => scan.time <= from))
  for theory in theories_at(from, record).filter(it => ledger.holder(it.item) != it.container) {
    check(try_theory(theory, record, losses), record, theory.applied_to(record))
  }
}

fn bearing_of(trial: Trial, scan: Scan) -> Bearing {
  found = trial.findings.first_where(it => it.scan == scan and it.point != :not_scanned_out)
  found?.point.bearing() else :neutral
}

fn before(log: [Scan], scan: Scan) -> List<Scan> {
  log[..log.find(scan) else panic("it's in the log")].list()
}

test "a count that a theory changes is weighed by its numbers alone" (steps: FewSteps) {
  set_time_limit(120s)
  for_each_trial(scans_from(steps), (trial, record, supposed) => {
    real = record.scans
    for scan in real {
      :counted(count) = scan.action else continue
      over = Int(count) - Ledger.after(before(real, scan)).contents(scan.item).size
      over_in_theory = Int(count) - Ledger.after(before(supposed, scan)).contents(scan.item).size
      if over == over_in_theory { continue }
      expect (bearing_of(trial, scan) == :against) == (over_in_theory.abs() > over.abs())
      expect (bearing_of(trial, scan) == :supports) == (0 <= over_in_theory < over)
    }
  })
}

// Whether the container that a thing was in was last or next seen at the place of this scan.
fn was_with_its_container(log: [Scan], scan: Scan, item: Item) -> Bool {
  earlier = before(log, scan)
  ledger = Ledger.after(earlier)
  holder = ledger.holder(item) else return false
  next = trails.trail(log, holder).first_where(it => it.position > earlier.size)
  ledger.containers_around(item).any(container => scan.reads(container))
    or model.last_seen(earlier, holder)?.scan.place == scan.place
    or next?.scan.place == scan.place
}

// Everything has a place and nothing is found empty, so each scan of a moved thing is a test.
test "a place is for a theory or against it by where each container was" (steps: FewSteps) {
  set_time_limit(120s)
  later = scans_from(steps).filter(scan => scan.place is not none and scan.action != :counted(0))
  for_each_trial(later, (trial, record, supposed) => {
    real = record.scans
    for scan in real.filter(it => it.time > trial.theory.from) {
      ledger = Ledger.after(before(supposed, scan))
      moved = scan.labels().last_where(item => ledger.is_supposed(item)) else continue
      if scan.item == trial.theory.item and scan.action is :unpacked(_) { continue }
      if scan.action is :unpacked(from) and ledger.holder(scan.item) != from { continue }
      on_record = was_with_its_container(real, scan, moved)
      in_theory = was_with_its_container(supposed, scan, moved)
      needs_explaining =
        not on_record and Ledger.after(before(real, scan)).holder(moved) is not none
      expect (bearing_of(trial, scan) == :supports) == (in_theory and needs_explaining)
      if in_theory or on_record {
        expect (bearing_of(trial, scan) == :against) == not in_theory
      }
    }
  })
}

test "a theory leads to where its bag strayed, and not on with the bag's van" {
  lines = "08:00 pack BAG2 VAN2 Leeds / 09:00 seen VAN2 York / 10:00 count BAG2 1 Hull"
  trial = trial_of("{lines} / 11:00 seen VAN2 Exeter")
  expect trial.verdict() == :supported and trial.destination?.place == "Hull"
}

test "a theory leads where the rule on straying would look for its container" (steps: FewSteps) {
  set_time_limit(120s)
  loading = scans_in("1969-12-31 10:00 pack BAG2 CAGE2 York\n10:00 pack CAGE2 VAN2 York")
  for_each_trial(loading + scans_from(steps), (trial, _, supposed) => {
    container = trial.theory.container
    destination = trial.destination else return
    if supposed.any(scan => scan.item == container and scan.action == :counted(0)) { return }
    astray = model.innermost_astray(supposed, container)
    expect destination == (astray else model.last_seen(supposed, container)?.scan)
  })
}

test "a theory's lead gives way to a scan that overtook the stray, as a clue's does" (
  steps: FewSteps,
) {
  set_time_limit(120s)
  loading = scans_in(
    "1969-12-31 10:00 pack BAG2 CAGE2 York\n10:00 pack CAGE2 VAN2 York\n11:00 seen CAGE2 Ripon"
  )
  for_each_trial(loading + scans_from(steps), (trial, record, supposed) => {
    container = trial.theory.container
    if supposed.any(scan => scan.item == container and scan.action == :counted(0)) { return }
    for lead in theory_leads.from_trial(
      Index.of(record),
      losses_in(record.scans, [named("P1")]),
      trial,
    ) {
      astray = model.innermost_astray(supposed, container)
      later = if astray is some(scan) {
        model.overtaking(supposed, lead.parcel, scan)
      } else {
        none
      }

      expect lead.reason.scan == (later else trial.destination)
    }
  })
}

test "a theory leads to just the parcels that it moves, and that no count shows to have left" (
  steps: FewSteps,
) {
  set_time_limit(120s)

  // With two things in BAG1 and in CAGE1, a drawn count of either is short.
  loading = scans_in("1969-12-31 08:30 pack P2 BAG1 Leeds\n08:30 pack P3 CAGE1 Leeds")
  parcels = [named("P1"), named("P2"), named("P3")]
  for_each_trial(loading + scans_from(steps), (trial, record, _) => {
    if trial.verdict() == :contradicted or trial.destination is none { return }
    found = theory_leads.from_trial(Index.of(record), losses_in(record.scans, parcels), trial)
    expect found.map(lead => lead.parcel)
      == model.moved_with(record.scans, trial.theory.item, parcels)
  })
}

type Few = Size where it <= 4

test "a high count is support just if it comes out right, or the missing parcels could make it up" (
  steps: FewSteps,
  count: Few,
  missing: Few,
) {
  set_time_limit(120s)
  lines = ["BAG2", "CAGE2", "VAN2"].map(label => "01:00 count {label} {count}")
  counts = scans_in(lines.join("\n"))
  for_each_trial(scans_from(steps) + counts, (trial, record, supposed) => {
    real = record.scans
    for scan in real[real.size - counts.size..] {
      over = Int(count) - Ledger.after(before(real, scan)).contents(scan.item).size
      over_in_theory = Int(count) - Ledger.after(before(supposed, scan)).contents(scan.item).size
      if not (0 <= over_in_theory < over) { continue }
      is_support = over_in_theory == 0 or over <= missing
      finding = trial.findings.first_where(it => it.scan == scan)
      expect finding?.point.bearing() == if is_support { Bearing.supports } else { :neutral }
    }
  }, missing_count: missing)
}
