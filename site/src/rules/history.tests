import ./examples { Step, scans_from, scans_in }

fn lines_kept(text: Str) -> List<Int> { History.of(scans_in(text)).scans.map(scan => scan.line) }

test "scans are put in order of time, and ties keep their order" {
  text = "09:00 seen B York\n08:00 seen C Hull\n09:00 seen A York"
  expect lines_kept(text) == [2, 1, 3]
  expect History.of(scans_in(text)).moments().size == 2
}

test "pasting the same scans twice changes nothing" {
  text = "08:00 pack P1 BAG1\n08:00 pack P2 BAG1\n09:00 unpack P1 BAG1\n"
  expect lines_kept(text + text) == [1, 2, 3]
}

test "a parcel can be packed again within the same minute" {
  expect lines_kept("08:00 pack P1 BAG1\n08:00 unpack P1 BAG1\n08:00 pack P1 BAG1") == [1, 2, 3]
}

test "a scan with no place takes the latest one of its labels, as a guess" {
  text = """
    07:00 pack P1 BAG1
    08:00 seen VAN1 Leeds
    08:10 pack BAG1 VAN1
    09:00 seen VAN1 York
    09:30 unpack P1 BAG1
    """
  scans = History.of(scans_in(text)).scans
  expect scans.map(scan => scan.place else "?") == ["?", "Leeds", "Leeds", "York", "York"]
  expect scans.map(scan => scan.is_place_guessed) == [false, false, true, false, true]
}

test "a history is in order, and every pasted scan is in it" (steps: List<Step>) {
  pasted = scans_from(steps).reversed()
  kept = History.of(pasted).scans
  expect kept == kept.sorted_by(scan => scan.time)
  for scan in pasted {
    expect kept.any(
      other => (other.time, other.item, other.action) == (scan.time, scan.item, scan.action)
        and (scan.place is none or (other.place == scan.place and not other.is_place_guessed))
    )
  }
}
