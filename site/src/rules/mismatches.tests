import ./examples { named, scans_in }
import ./history { History }

// The mismatch of one more scan, after P1 has gone to York in a bag in a van.
fn mismatch_of(line: Str) -> Mismatch? {
  found = mismatches(
    scans_in("08:00 pack P1 BAG1 Leeds\n08:10 pack BAG1 VAN1\n09:00 seen VAN1 York\n10:00 {line}")
  )
  expect found.keys().all(position => position == 3)
  found.get(3)
}

test "scans that agree with the record aren't flagged" {
  line = each(
    "unpack P1 BAG1 Hull",
    "unpack P1 VAN1",
    "seen P1 York",
    "pack P1 BAG2 York",
    "count BAG1 1",
    "unpack P9 BAG1",
  )
  expect mismatch_of(line) is none
}

test "each kind of disagreement is flagged" {
  expect mismatch_of("unpack P1 BAG2") == some(:wrong_container(named("BAG1")))
  expect mismatch_of("seen P1 Leeds") == some(:elsewhere(named("BAG1"), "York"))
  expect mismatch_of("pack P1 BAG2 Hull") == some(:elsewhere(named("BAG1"), "York"))
  expect mismatch_of("count BAG1 3") == some(:miscount(1, 3))
  expect mismatch_of("empty VAN1") == some(:miscount(1, 0))
}

test "a place that was only guessed is never flagged" {
  text = "08:00 pack P1 BAG1 Leeds\n09:00 seen BAG2 York\n10:00 pack P1 BAG2"
  expect mismatches(History.of(scans_in(text)).scans).is_empty()
  expect mismatches(History.of(scans_in("{text} York")).scans).keys() == [2]
}
