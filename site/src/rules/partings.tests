import ./examples { Step, named, scans_from, scans_in }

fn clues_in(scans: [Scan], missing: [Text]) -> List<Clue> {
  clues(Ledger.after(scans), mismatches.mismatches(scans), missing.map(name => named(name)))
}

// Describes P1's parting by line numbers, after three lines that put it in a bag in a van.
fn parting_after(lines: Str) -> Text {
  start = "08:00 pack P1 BAG1 Leeds\n08:00 pack P2 BAG1\n08:10 pack BAG1 VAN1\n"
  parting = clues_in(scans_in(start + lines), ["P1"])[0].parting
  since = "{parting.item.name} {parting.last_sure.scan.line}"
  absence = parting.absence else return "{since} ends"
  "{since}-{absence.noticed.scan.line} {if absence.is_certain { "left" } else { "may have left" }} {absence.container.name}"
}

test "with nothing opened, the trail ends with the outermost container" {
  expect parting_after("09:00 seen VAN1 York") == "VAN1 4 ends"
  expect parting_after("09:00 unpack BAG1 VAN1\n10:00 seen VAN1 Hull") == "BAG1 4 ends"
  expect parting_after("09:00 unpack P1 BAG1\n10:00 empty BAG1") == "P1 4 ends"
}

test "a parcel that isn't scanned out of an opened bag may have left it" {
  expect parting_after("09:00 unpack P2 BAG1") == "P1 1-4 may have left BAG1"
}

test "a whole bag can part company with its van" {
  expect parting_after("09:00 seen VAN1 York\n09:10 empty VAN1\n09:20 empty VAN1")
    == "BAG1 3-5 left VAN1"
}

test "a bag that's known to be lost matters more than its having been opened" {
  expect parting_after("08:20 unpack P2 BAG1\n09:00 empty VAN1") == "BAG1 4-5 left VAN1"
}

test "the first short count is when it was missed" {
  expect parting_after("09:00 count BAG1 1\n10:00 unpack P2 BAG1\n11:00 empty BAG1")
    == "P1 1-4 left BAG1"
}

test "a full count narrows the search, and clears an earlier doubt" {
  expect parting_after("09:00 count BAG1 2\n10:00 count BAG1 1") == "P1 4-5 left BAG1"
  expect parting_after("09:00 unpack P2 BAG1\n10:00 count BAG1 1") == "VAN1 3 ends"
}

test "a count that's too high doesn't vouch for the parcel" {
  expect parting_after("09:00 count BAG1 19\n10:00 empty BAG1") == "P1 1-5 left BAG1"
}

test "parcels that went missing together share a clue" {
  scans = scans_in("07:00 seen P3 Hull\n08:00 pack P1 BAG1\n08:00 pack P2 BAG1")
  found = clues_in(scans, ["P3", "P1", "P9", "P2"])
  expect found.map(clue => clue.parcels) == [[named("P1"), named("P2")], [named("P3")]]
}

test "each missing parcel that was ever scanned is in one clue" (steps: List<Step>) {
  scans = scans_from(steps)
  found = clues_in(scans, ["P1", "P2", "P3"])
  for parcel in [named("P1"), named("P2"), named("P3")] {
    expected = if scans.any(scan => scan.reads(parcel)) { 1 } else { 0 }
    expect found.count(clue => clue.parcels.has(parcel)) == expected
  }

  for clue in found {
    if clue.parting.absence is some(absence) {
      expect clue.parting.last_sure.position < absence.noticed.position
    }
  }
}
