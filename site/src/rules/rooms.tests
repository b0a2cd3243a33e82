import ./examples { named, scans_in, unscanned_losses }
import ./history { History }
import ./reading
import ./theories { Theory }
import ./trials { Verdict }

// P3 is in BAG3, and P1 and P2 could have fallen in with it.
const morning = """
  06:00 pack P1 BAG1 Leeds
  06:00 pack P2 BAG2 Leeds
  06:00 pack P3 BAG3 Leeds
  06:05 seen BAG3 Leeds

  """

// Each theory has a parcel in BAG3 from some minute past six.
fn judge(lines: Str, supposed: [(Str, Int)]) -> (List<Int>, List<Verdict>) {
  record = History.of(scans_in(morning + lines))
  tried = supposed.map(((parcel, minute)) => {
    from = reading.undated.start_of_day() + 6h + 1m * minute
    trials.try_theory(
      Theory { item: named(parcel), container: named("BAG3"), from },
      record,
      unscanned_losses(2),
    )
  })

  all = rooms(high_counts(record.scans, mismatches.mismatches(record.scans)), tried)
  (all.map(room => room.size), tried.map(trial => with_crowding(trial, all).verdict()))
}

fn room_after(lines: Str) -> List<Int> { judge(lines, []).0 }

test "only a high count has room, and as much as its surplus" {
  expect room_after("10:00 count BAG3 3 / 10:00 count BAG1 1 / 10:00 empty BAG2") == [2]
  expect room_after("10:00 count BAG3 1 / 10:00 count BAG9 4") == []
}

test "each thing that's later unpacked without being recorded inside takes room, once" {
  (lines, room) = each(
    ("11:00 unpack P3 BAG3", 2),
    ("11:00 unpack P7 BAG3", 1),
    ("11:00 unpack P1 BAG3", 1),
    ("11:00 unpack P7 BAG3 / 11:05 unpack P7 BAG3", 1),
    ("11:00 unpack P7 BAG3 / 11:00 unpack P8 BAG3 / 11:00 unpack P9 BAG3", 0),
    ("09:00 unpack P7 BAG3", 2),
    ("11:00 unpack P7 BAG1", 2),
    ("10:30 pack P7 BAG3 / 11:00 unpack P7 BAG3", 2),
  )
  expect room_after("10:00 count BAG3 3 / {lines}") == [room]
}

test "a parcel that's recorded deeper inside takes no room" {
  expect room_after("07:00 pack BAG3 VAN1 / 10:00 count VAN1 2 / 11:00 unpack P3 VAN1") == [1]
}

test "an unpacking takes room from each count before it" {
  lines = "09:00 count BAG3 3 / 10:00 count BAG3 2 / 11:00 unpack P7 BAG3 / 12:00 count BAG3 2"
  expect room_after(lines) == [1, 0, 1]
}

test "theories that outnumber a count's room are all mixed, and otherwise keep their verdicts" {
  both: List<(Str, Int)> = [("P1", 0), ("P2", 0)]
  expect judge("10:00 count BAG3 2", both).1 == [:mixed, :mixed]
  expect judge("10:00 count BAG3 3", both).1 == [:supported, :supported]
  expect judge("10:00 count BAG3 3 / 11:00 unpack P7 BAG3", both).1 == [:mixed, :mixed]
  expect judge("10:00 count BAG3 3 / 11:00 count BAG3 2", both).1 == [:mixed, :mixed]
}

test "a theory that's mixed anyway takes room, but one that the count doesn't support takes none" {
  both: List<(Str, Int)> = [("P1", 0), ("P2", 0)]
  expect judge("09:00 count BAG2 1 / 10:00 count BAG3 2", both).1 == [:mixed, :mixed]
  expect judge("09:00 unpack P2 BAG2 / 10:00 count BAG3 2", both).1 == [:supported, :contradicted]
}

test "two theories about one parcel take the room of one" {
  expect judge("10:00 count BAG3 2", [("P1", 0), ("P1", 5)]).1 == [:supported, :supported]
}

test "a parcel that comes out of the bag doesn't crowd out the theory that it was there" {
  lines = "10:00 count BAG3 2 / 11:00 unpack P1 BAG3"
  expect judge(lines, [("P1", 0)]).1 == [:supported]
  expect judge(lines, [("P2", 0)]).1 == [:mixed]
}
