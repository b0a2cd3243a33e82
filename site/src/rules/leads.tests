import ./examples { Step, named, scans_from, scans_in }
import ./history { History }

fn leads_for_p1(scans: [Scan]) -> List<Lead> {
  ledger = Ledger.after(scans)
  clues = partings.clues(ledger, mismatches.mismatches(scans), [named("P1")])
  strongest(clues.flat_map(clue => from_clue(ledger, clue)))
}

fn theory_leads(record: History, trial: Trial, missing: [Item]) -> List<Lead> {
  from_trial(Ledger.after(record.scans), mismatches.mismatches(record.scans), trial, missing)
}

fn described(found: [Lead]) -> List<Text> {
  found.map(lead => "{lead.place()} {lead.reason.why.name}")
}

fn leads_after(lines: Str) -> List<Text> {
  start = "07:00 pack P1 BAG1 Ripon\n08:00 pack BAG1 VAN1 Leeds\n08:00 pack P2 VAN1 Leeds\n09:00 seen VAN1 York\n"
  described(leads_for_p1(scans_in(start + lines)))
}

test "if nothing was opened, look where the trail ends" {
  expect leads_after("") == ["York trail_ends", "Ripon own_last_scan"]
}

test "if the bag was certainly gone, look along the way, and no further" {
  expect leads_after("10:00 count VAN1 1 Hull\n11:00 seen VAN1 Derby")
    == ["Leeds last_together", "Hull first_missed", "Ripon own_last_scan", "York passed_through"]
}

test "if it was only left behind, look in the van too" {
  expect leads_after("10:00 unpack P2 VAN1 Hull\n11:00 seen VAN1 Derby") == [
    "Leeds last_together",
    "Derby may_be_inside",
    "Hull first_missed",
    "Ripon own_last_scan",
    "York passed_through",
  ]
}

test "a theory about a bag leads to its missing parcels alone" {
  record = History.of(
    scans_in(
      "08:00 pack P1 BAG1 Leeds\n08:00 pack P2 BAG1\n08:00 seen VAN1 Leeds\n09:00 seen VAN1 York"
    )
  )
  trial = trials.try_theory(
    Theory { item: named("BAG1"), container: named("VAN1"), from: record.scans[0].time },
    record,
    2,
  )
  found = theory_leads(record, trial, [named("P1"), named("P9")])
  expect found.map(lead => lead.parcel.name) == ["P1"]
    and described(found) == ["York possible_theory"]
}

test "a theory about a cage leads to the parcels in its bags, as strongly as it's borne out" {
  start = "08:00 pack P1 BAG1 Leeds\n08:00 pack BAG1 CAGE1\n08:00 seen VAN1 Leeds\n"
  (later, expected) = each(
    ("09:00 seen VAN1 York", "York possible_theory"),
    ("09:00 count VAN1 1 York", "York supported_theory"),
    ("09:00 count VAN1 1 York\n09:10 empty VAN1", "York mixed_theory"),
  )
  record = History.of(scans_in(start + later))
  theory = Theory { item: named("CAGE1"), container: named("VAN1"), from: record.scans[0].time }
  found = theory_leads(record, trials.try_theory(theory, record, 1), [named("P1")])
  expect described(found) == [expected]
}

test "a missing parcel that was ever scanned has somewhere to be looked for" (steps: List<Step>) {
  scans = scans_from(steps)
  found = leads_for_p1(scans)
  expect found.is_empty() == not scans.any(scan => scan.reads(named("P1")))
  expect Set.of(found.map(lead => lead.place())).size == found.size
}

test "a parcel isn't sought where it was before it was really scanned somewhere else" {
  expect leads_after("09:05 seen P1 York\n10:00 count VAN1 1 Hull")
    == ["York scanned_since", "Hull first_missed"]
}

test "nor where its bag's cage was, before the bag was really scanned somewhere else" {
  log = """
    07:00 pack P1 BAG1 Ripon
    07:30 pack BAG1 CAGE1 Leeds
    08:00 pack CAGE1 VAN1 Leeds
    09:00 seen VAN1 York
    09:05 seen BAG1 York
    10:00 empty VAN1 Hull
    """
  expect described(leads_for_p1(scans_in(log)))
    == ["York scanned_since", "Hull first_missed", "Ripon own_last_scan"]
}

test "a parcel's real scan comes before a bag that has no place" {
  expect described(leads_for_p1(scans_in("07:00 pack P1 BAG1\n08:00 seen P1 York")))
    == ["York scanned_since"]
}

test "a theory doesn't lead to where a container strayed, past a later scan of what was in it" {
  start = """
    08:00 pack P1 BAG1 Leeds
    08:00 pack P2 BAG1
    08:00 pack CAGE2 VAN2 Leeds
    09:00 seen VAN2 York
    10:00 count CAGE2 1 Hull
    11:00 seen VAN2 Derby
    """
  (label, place_of_p2) = each(("P1", "Hull"), ("BAG1", "Derby"))
  record = History.of(scans_in("{start}\n11:05 seen {label} Derby"))
  theory = Theory { item: named("BAG1"), container: named("CAGE2"), from: record.scans[0].time }
  trial = trials.try_theory(theory, record, 2)
  found = theory_leads(record, trial, [named("P1"), named("P2")])
  expect described(found) == ["Derby supported_theory", "{place_of_p2} supported_theory"]
}

test "a theory about a cage leads to a parcel unless a count shows that it left the cage or its bag" {
  start = "08:00 pack P1 BAG1 Leeds/08:00 pack P2 BAG1/08:00 pack BAG1 CAGE1/08:00 pack P3 CAGE1"
  vans = "08:00 pack CAGE1 VAN1/08:00 seen VAN2 Leeds/10:00 seen VAN2 York"
  (lines, is_led_to) = each(
    ("08:30 count BAG1 1", false),
    ("08:30 count CAGE1 1", false),
    ("08:30 empty BAG1", false),
    ("08:30 empty CAGE1", false),
    ("08:30 count BAG1 1/08:40 count BAG1 2", true),
    ("08:30 count BAG1 1/11:00 seen P2 York", true),
    ("08:30 unpack P2 BAG1", true),
    ("08:30 empty VAN1", true),
  )
  record = History.of(scans_in("{start}/{vans}/{lines}".replace("/", "\n")))
  theory = Theory { item: named("CAGE1"), container: named("VAN2"), from: record.scans[0].time }
  found = theory_leads(record, trials.try_theory(theory, record, 1), [named("P1")])
  expect found.map(lead => lead.place()) == if is_led_to { ["York"] } else { [] }
}
