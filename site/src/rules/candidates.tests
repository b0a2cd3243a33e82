import ./examples { all_named, counting_day, crowd, losses_in, named, scans_in }
import ./history { History }
import ./ledger { Ledger }
import ./mismatches { mismatches }
import ./model
import ./overtaking

pub fn candidates_in(record: History, missing: [Item]) -> List<Candidate> {
  (log, mismatched) = (record.scans, mismatches(record.scans))
  candidates(
    Index.of(record),
    mismatched,
    losses_in(log, missing),
    rooms.high_counts(log, mismatched),
  )
}

fn found_in(lines: Str, missing: List<Text> = ["P1"]) -> List<Text> {
  record = History.of(scans_in(lines))
  candidates_in(record, all_named(missing)).map(it => {
    (theory, verdict) = (it.theory, if it.is_supported { "supported" } else { "mixed" })
    "{theory.item.name} {theory.container.name} {"{theory.from}"[11..16]} {verdict}"
  })
}

test "a lost bag is a candidate for the cage that it met, from when they met" {
  start = "06:00 pack P1 BAG1 Leeds / 06:00 pack P2 BAG1 Leeds / 06:10 pack BAG1 CAGE1 Leeds"
  cages = "06:20 seen CAGE2 Leeds / 06:20 seen CAGE3 Derby / 09:00 empty CAGE1 Hull"
  counts = "10:00 count CAGE2 1 York / 10:30 count CAGE3 1 Derby"
  expect found_in("{start} / {cages} / {counts}", missing: ["P1", "P2"])
    == ["BAG1 CAGE2 06:20 supported"]
}

test "a theory can't start later than the scan that shows the thing to have left" {
  start = "06:00 pack P1 BAG1 Leeds / 06:00 pack P2 BAG1 Leeds"
  meeting = "09:00 seen BAG1 Derby / 09:00 seen BAG2 Derby / 10:00 count BAG2 1 York"
  (line, expected): (Str, List<Text>) = each(
    ("09:30 count BAG1 1 Hull", ["P1 BAG2 09:00 supported"]),
    ("09:00 count BAG1 1 Derby", ["P1 BAG2 09:00 supported"]),
    ("08:00 count BAG1 1 Hull", []),
    ("08:00 unpack P2 BAG1 Hull", ["P1 BAG2 09:00 supported"]),
  )
  expect found_in("{start} / {meeting} / {line}") == expected
}

test "nor before the last count that had the thing in its own container" {
  start = "06:00 pack P1 BAG1 Leeds / 06:00 pack P2 BAG1 Leeds / 06:00 seen BAG2 Leeds"
  end = "09:00 count BAG1 1 Hull / 10:00 count BAG2 1 York"
  expect found_in("{start} / 07:00 count BAG1 2 Leeds / {end}") == ["P1 BAG2 07:00 supported"]
  expect found_in("{start} / 07:00 count BAG1 2 Derby / {end}") == []
}

test "once its bag is found empty, a parcel is last placed at its own scan, as in the outline" {
  start = "06:00 pack P1 BAG1 Leeds / 07:00 seen BAG1 Derby / 08:00 seen BAG2 Leeds"
  expect found_in("{start} / 09:00 empty BAG1 Hull / 10:00 count BAG2 1 York")
    == ["P1 BAG2 09:00 supported"]
}

test "but not if a right count has since had it somewhere else" {
  start = "06:00 pack P1 BAG1 Leeds / 06:00 pack P2 BAG1 Leeds"
  end = "12:00 empty BAG1 Hull / 12:00 seen BAG2 Leeds / 13:00 count BAG2 1 Leeds"
  (lines, is_candidate) = each(
    ("09:00 count BAG1 2 Derby", false),
    ("08:00 seen BAG1 Derby / 09:00 count BAG1 2", false),
    ("09:00 count BAG1 2 Leeds", true),
    ("09:00 count BAG1 2 Derby / 10:00 count BAG1 2 Leeds", true),
    ("09:00 count BAG1 3 Derby", true),
    ("06:00 count BAG1 2 Derby", true),
  )
  expect found_in("{start} / {lines} / {end}").has("P1 BAG2 12:00 supported") == is_candidate
}

test "a right count with no place rules out none" {
  start = "06:00 pack P1 BAG1 / 07:00 seen P1 Leeds / 07:00 seen BAG2 Leeds / 09:00 count BAG1 1"
  expect found_in("{start} / 12:00 empty BAG1 Hull / 13:00 count BAG2 1 Leeds")
    == ["P1 BAG2 12:00 supported"]
}

test "a right count of its cage rules out a lost bag's earlier place, but not one on the way" {
  start = "06:00 pack P1 BAG1 Leeds / 06:00 pack BAG1 CAGE1 Leeds / 09:00 count CAGE1 1 Derby"
  later = "10:00 seen CAGE1 York / 12:00 empty CAGE1 Hull / 13:00 count CAGE2 1 Ripon"
  expect found_in("{start} / 06:00 seen CAGE2 Leeds / {later}") == []
  expect found_in("{start} / 06:00 seen CAGE2 York / {later}") == ["BAG1 CAGE2 10:00 supported"]
}

test "a stray is no candidate" {
  start = "06:00 pack P1 BAG1 Leeds / 08:00 seen BAG1 York / 09:00 seen P1 Hull"
  expect found_in("{start} / 09:10 seen BAG2 Hull / 10:00 count BAG2 1 Derby") == []
}

test "a count that's higher than the missing parcels could make it gives no candidate" {
  lines = "06:00 seen P1 York / 06:10 seen BAG1 York / 07:00 count BAG1 2 York"
  expect found_in(lines) == [] and found_in(lines, missing: ["P1", "P9"]).size == 1
}

// P1 and P2 went missing alike, and either could be in BAG3.
fn found_for_two(lines: Str) -> List<Text> {
  start = "06:00 pack P1 BAG1 Leeds / 06:00 pack P2 BAG2 Leeds / 06:00 seen BAG3 Leeds"
  end = "09:00 empty BAG1 Hull / 09:00 empty BAG2 Hull / 10:00 count BAG3 1 York"
  found_in("{start} / {lines} / {end}", missing: ["P1", "P2"])
}

test "one parcel's trial doesn't do for another whose old bag was counted high" {
  expect found_for_two("08:00 count BAG2 2")
    == ["P1 BAG2 06:00 mixed", "P1 BAG3 06:00 supported", "P2 BAG3 06:00 mixed"]
}

test "nor for one that could only have gone in after the new bag was checked" {
  check = each("count BAG3 0", "unpack P7 BAG3")
  found = found_for_two("06:30 {check} Leeds / 07:00 seen P2 Leeds")
  expect found.last() == "P2 BAG3 07:00 supported" and not found.has("P1 BAG3 06:00 supported")
}

test "nor does one bag's, for another whose parcel is later seen somewhere else" {
  bags = "06:00 pack P1 BAG1 Leeds / 06:00 pack P2 BAG2 Leeds / 06:00 pack P3 BAG2 Leeds"
  later =
    "06:00 seen CAGE1 Leeds / 07:00 seen CAGE1 York / 08:00 seen P3 Hull / 10:00 count CAGE1 1 York"
  expect found_in("{bags} / {later}", missing: ["P1", "P2"])
    == ["BAG1 CAGE1 06:00 supported", "BAG2 CAGE1 06:00 mixed"]
}

test "nor where the parcel's leaving makes the count of the new bag's van come out differently" {
  loading = "06:00 pack P1 BAG1 Leeds / 06:00 pack P2 VAN1 Leeds / 06:00 pack BAG3 VAN1 Leeds"
  later = "07:00 empty BAG1 Leeds / 08:00 count BAG3 1 York / 09:00 seen VAN1 Hull / 10:00 count VAN1 1 Derby"
  record = History.of(scans_in("{loading} / {later}"))
  found = candidates_in(record, [named("P1"), named("P2")])

  // Without P2 the van's count is right, so BAG3 never strayed from it.
  expect found.map(it => it.destinations[it.theory.item].place else "") == ["York", "Derby"]
}

test "nor for a parcel whose being scanned away had explained a count of the new bag's cage" {
  loading = ["P1", "P2", "P3", "BAG3"].map(label => "06:00 pack {label} CAGE1 Leeds").join(" / ")
  away =
    "06:10 seen P2 Ripon / 06:20 seen P2 Leeds / 06:30 pack CAGE1 VAN1 Leeds / 07:00 count BAG3 1"
  later = "08:00 count CAGE1 2 York / 09:00 seen VAN1 Hull"
  record = History.of(scans_in("{loading} / {away} / {later}"))
  found = candidates_in(record, [named("P2"), named("P1")])

  // With P2 in the bag, the count shows that the bag left the cage before that strayed to York.
  expect found.map(it => it.destinations[it.theory.item].place else "") == ["Hull", "York"]
}

// Tries each lost thing in each container, on the whole history.
fn slow_candidates(record: History, missing: [Item]) -> List<Candidate> {
  var found = List<Candidate>()
  (losses, ledger) = (losses_in(record.scans, missing), Ledger.after(record.scans))
  for item in losses.clues.map(clue => clue.parting.item) {
    if model.scan_astray(record.scans, item) is not none { continue }
    for container in all_named(crowd).filter(it => item.fits_in(it)) {
      theory = model.first_theory(record.scans, item, container, missing) else continue
      trial = trials.try_theory(theory, record, losses)
      support = trial.findings.filter(it => it.point.bearing() == :supports).map(it => it.scan)
      counts = support.filter(scan => {
        in_theory = model.surplus_at(theory.applied_to(record), scan)
        0 <= in_theory < model.surplus_at(record.scans, scan)
      })

      if counts.is_empty() { continue }
      reached = trial.destination else panic("a lost thing isn't moved again")
      parcels = model.moved_with(record.scans, item, missing)
      found.push(Candidate {
        theory,
        has_left: model.has_left(record.scans, item, missing: missing),
        is_supported: trial.verdict() == :supported,
        counts,
        destinations: Map.of(
          parcels,
          it => (it, overtaking.new_destination(ledger, trial, it) else reached),
        ),
      })
    }
  }

  found
}

fn by_labels(all: [Candidate]) -> List<Candidate> {
  all.sorted_by(it => "{it.theory.item.name} {it.theory.container.name}")
}

test "the candidates, and where they lead, are what a trial of every pair on the whole history finds" {
  set_time_limit(120s)
  var met = Map<(items.Kind, Bool, Bool), Int>()
  for seed in 0..2000 {
    (record, missing) = (counting_day(seed), all_named(crowd[..6 - seed % 3]))
    found = candidates_in(record, missing)
    expect by_labels(found) == by_labels(slow_candidates(record, missing))
    for it in found {
      met.get_or_insert((it.theory.item.kind, it.has_left, it.is_supported), 0) += 1
    }
  }

  // Parcels, bags and cages all come up, whether they've left or not, and with either verdict.
  expect met.size == 12 and met.all((_, times) => times >= 5)
}
