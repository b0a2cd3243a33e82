import ./examples { Step, all_named, labels, named, scans_from, scans_in }
import ./history { History }
import ./model
import ./theories { Theory }

test "packing a parcel into a second bag takes it out of the first" {
  ledger = Ledger.after(scans_in("08:00 pack P1 BAG1\n08:01 pack P2 BAG1\n08:02 pack P1 BAG2"))
  expect ledger.contents(named("BAG1")) == [named("P2")]
  expect ledger.contents(named("BAG2")) == [named("P1")]
}

test "a parcel that's unpacked from the wrong bag is out of the right one too" {
  ledger = Ledger.after(scans_in("08:00 pack P1 BAG1\n08:01 unpack P1 BAG2"))
  expect ledger.holder(named("P1")) is none
}

test "an emptied cage loses its bags, and they keep their parcels" {
  scans =
    scans_in("08:00 pack P1 BAG1\n08:01 pack BAG1 CAGE1\n08:02 count CAGE1 5\n08:03 empty CAGE1")
  expect Ledger.after(scans[..3]).containers_around(named("P1")) == [named("BAG1"), named("CAGE1")]
  expect Ledger.after(scans).containers_around(named("P1")) == [named("BAG1")]
}

const journey = "08:00 pack P1 BAG1 Leeds\n08:10 pack BAG1 VAN1 Leeds\n09:00 seen VAN1 York\n"

fn line_shown_after(lines: Str) -> Int? {
  Ledger.after(scans_in(journey + lines)).last_sighting(named("P1"))?.scan.line
}

test "an empty scan takes back what was inherited through that container, and no more" {
  expect line_shown_after("10:00 empty VAN2") == 3
  expect line_shown_after("10:00 empty VAN1") == 2
  expect line_shown_after("10:00 empty BAG1") == 1
}

test "a theory that only repeats the record takes no sighting away" {
  record = History.of(scans_in(journey))
  theory = Theory { item: named("BAG1"), container: named("VAN1"), from: record.scans[2].time }
  ledger = Ledger.after(theory.applied_to(record))
  expect ledger.last_sighting(named("P1"))?.scan.place == "York"
  expect not ledger.is_supposed(named("BAG1"))
}

test "a thing's last sighting is the last in its trail that isn't disproved" (steps: List<Step>) {
  log = scans_in(journey) + scans_from(steps)
  ledger = Ledger.after(log)
  for item in all_named(labels) {
    expect ledger.last_sighting(item) == model.last_seen(log, item)
  }
}
