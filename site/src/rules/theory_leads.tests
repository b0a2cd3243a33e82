import ./examples { losses_in, named, places_and_whys, scans_in }
import ./history { History }
import ./theories { Theory }

fn leads_of(record: History, theory: Theory, missing: [Item]) -> List<Lead> {
  losses = losses_in(record.scans, missing)
  from_trial(Index.of(record), losses, trials.try_theory(theory, record, losses))
}

test "a theory about a bag leads to its missing parcels alone" {
  record = History.of(
    scans_in(
      "08:00 pack P1 BAG1 Leeds\n08:00 pack P2 BAG1\n08:00 seen VAN1 Leeds\n09:00 seen VAN1 York"
    )
  )
  theory = Theory { item: named("BAG1"), container: named("VAN1"), from: record.scans[0].time }
  found = leads_of(record, theory, [named("P1"), named("P9")])
  expect found.map(lead => lead.parcel.name) == ["P1"]
    and places_and_whys(found) == ["York possible_theory"]
}

test "a theory about a cage leads to the parcels in its bags, as strongly as it's borne out" {
  start = "08:00 pack P1 BAG1 Leeds\n08:00 pack BAG1 CAGE1\n08:00 seen VAN1 Leeds\n"
  (later, expected) = each(
    ("09:00 seen VAN1 York", "York possible_theory"),
    ("09:00 count VAN1 1 York", "York supported_theory"),
    ("09:00 count VAN1 1 York\n09:10 empty VAN1", "York mixed_theory"),
  )
  record = History.of(scans_in(start + later))
  theory = Theory { item: named("CAGE1"), container: named("VAN1"), from: record.scans[0].time }
  found = leads_of(record, theory, [named("P1")])
  expect places_and_whys(found) == [expected]
}

test "a theory doesn't lead to where a container strayed, past a later scan of what was in it" {
  start = """
    08:00 pack P1 BAG1 Leeds
    08:00 pack P2 BAG1
    08:00 pack CAGE2 VAN2 Leeds
    09:00 seen VAN2 York
    10:00 count CAGE2 1 Hull
    11:00 seen VAN2 Derby
    """
  (label, place_of_p2) = each(("P1", "Hull"), ("BAG1", "Derby"))
  record = History.of(scans_in("{start}\n11:05 seen {label} Derby"))
  theory = Theory { item: named("BAG1"), container: named("CAGE2"), from: record.scans[0].time }
  found = leads_of(record, theory, [named("P1"), named("P2")])
  expect places_and_whys(found) == ["Derby supported_theory", "{place_of_p2} supported_theory"]
}

test "a theory about a cage leads to a parcel unless a count shows that it left the cage or its bag" {
  start =
    "08:00 pack P1 BAG1 Leeds / 08:00 pack P2 BAG1 / 08:00 pack BAG1 CAGE1 / 08:00 pack P3 CAGE1"
  vans = "08:00 pack CAGE1 VAN1 / 08:00 seen VAN2 Leeds / 10:00 seen VAN2 York"
  (lines, is_led_to) = each(
    ("08:30 count BAG1 1", false),
    ("08:30 count CAGE1 1", false),
    ("08:30 empty BAG1", false),
    ("08:30 empty CAGE1", false),
    ("08:30 count BAG1 1 / 08:40 count BAG1 2", true),
    ("08:30 count BAG1 1 / 11:00 seen P2 York", true),
    ("08:30 unpack P2 BAG1", true),
    ("08:30 empty VAN1", true),
  )
  record = History.of(scans_in("{start} / {vans} / {lines}"))
  theory = Theory { item: named("CAGE1"), container: named("VAN2"), from: record.scans[0].time }
  found = leads_of(record, theory, [named("P1")])
  expect found.map(lead => lead.place()) == if is_led_to { ["York"] } else { [] }
}
