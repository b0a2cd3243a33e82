import ./candidates { candidates_in }
import ./examples { all_named, counting_day, crowd, losses_in, named, scans_in }
import ./history { History }
import ./items { Item }
import ./mismatches { mismatches }
import ./model
import ./theories { Theory }
import ./trials { Trial }

// Returns the theories as they're judged in the end, and the suggestions.
fn share_out(
  record: History,
  missing: [Item],
  mine: [Theory],
  dismissed: List<Dismissal> = [],
) -> (List<Trial>, List<Suggestion>) {
  losses = losses_in(record.scans, missing)
  alone = mine.map(theory => trials.try_theory(theory, record, losses))
  all = rooms.rooms(rooms.high_counts(record.scans, mismatches(record.scans)), alone)
  (
    alone.map(trial => rooms.with_crowding(trial, all)),
    suggestions(candidates_in(record, missing), all, dismissed),
  )
}

// P1 and P2 have left their bags, and P3 may still be in its own. The theories start at 06:00.
fn suggested(lines: Str, mine: List<(Str, Str)> = []) -> List<Text> {
  start = "06:00 pack P1 BAG1 Leeds / 06:00 pack P2 BAG2 Leeds / 06:00 seen P3 Leeds"
  bags =
    "06:00 seen BAG3 Leeds / 06:00 seen BAG4 Leeds / 09:00 empty BAG1 Hull / 09:00 empty BAG2 Hull"
  record = History.of(scans_in("{start} / {bags} / {lines}"))
  from = record.scans[0].time
  made = mine.map(((item, bag)) => Theory { item: named(item), container: named(bag), from })
  share_out(record, [named("P3"), named("P2"), named("P1")], made).1.map(it => {
    theory = it.candidate.theory
    "{theory.item.name} {theory.container.name}{if it.has_rivals { " rival" } else { "" }}"
  })
}

test "room goes to the things that have left before the others, and the strongest are first" {
  expect suggested("10:00 count BAG3 1") == ["P2 BAG3 rival", "P1 BAG3 rival"]
  expect suggested("10:00 count BAG3 2") == ["P2 BAG3", "P1 BAG3"]
  expect suggested("10:00 count BAG3 3") == ["P2 BAG3", "P1 BAG3", "P3 BAG3"]
  expect suggested("10:00 count BAG3 1 / 10:00 count BAG4 3")
    == ["P2 BAG4", "P1 BAG4", "P3 BAG4", "P2 BAG3 rival", "P1 BAG3 rival"]
}

test "and to the clerk's theories before either" {
  expect suggested("10:00 count BAG3 1", mine: [("P3", "BAG3")]) == []
  expect suggested("10:00 count BAG3 2", mine: [("P3", "BAG3")])
    == ["P2 BAG3 rival", "P1 BAG3 rival"]
}

test "a thing has no suggestion while a high count supports a theory about it" {
  counts = "10:00 count BAG3 2 / 10:00 count BAG4 1"
  expect suggested(counts, mine: [("P1", "BAG4")]) == ["P2 BAG3", "P3 BAG3"]
  expect suggested(counts, mine: [("P1", "BAG2")]) == suggested(counts)
}

test "the tightest count that supports a candidate decides" {
  expect suggested("10:00 count BAG3 3 / 11:00 count BAG3 1") == ["P2 BAG3 rival", "P1 BAG3 rival"]
}

test "a candidate that's dropped at one count is still a rival at another" {
  // P4 comes out unrecorded, which leaves no room at 07:00. Only P1 was there by then.
  early = "07:00 count BAG3 1 Leeds / 07:10 unpack P4 BAG3 / 07:20 pack P5 BAG3 Leeds"
  late = "08:00 seen P2 Leeds / 08:00 seen P3 Derby / 10:00 count BAG3 2"
  expect suggested("{early} / {late}") == ["P2 BAG3 rival"]
}

// Hands out each count's room by turns, as README.md says.
fn slow_suggestions(record: History, found: [Candidate], mine: [Trial]) -> List<(Theory, Bool)> {
  explained = mine.filter(it => not it.supporting_counts().is_empty()).map(it => it.theory.item)
  open = found.filter(it => not explained.has(it.theory.item))
  var dropped = Set<Theory>(), rivals = Set<Theory>()
  for count in record.scans.filter(scan => model.surplus_at(record.scans, scan) > 0) {
    supposed =
      Set.of(mine.filter(it => it.supporting_counts().has(count)).map(it => it.theory.item))
    var room = model.room_at(record.scans, count, supposed.keys()) - supposed.size
    for has_left in [true, false] {
      group = open.filter(it => it.has_left == has_left and it.counts.has(count))
      if room <= 0 { dropped.extend(group.map(it => it.theory)) }
      if group.size > room { rivals.extend(group.map(it => it.theory)) }
      room -= group.size
    }
  }

  open.filter(it => not dropped.has(it.theory)).map(it => (it.theory, rivals.has(it.theory)))
}

// Calls `check` on drawn days, on which the clerk has kept up to three of the candidates, and may
// have dismissed one. It gets those that aren't dismissed.
fn for_each_day(check: fn(History, [Candidate], [Trial], [Suggestion])) {
  for seed in 0..1000 {
    (record, missing) = (counting_day(seed), all_named(crowd[..6 - seed % 5]))
    found = candidates_in(record, missing)
    if found.is_empty() { continue }
    kept = List.filled_by(seed % 4, turn => found[(seed + turn) % found.size].theory)
    dismissed: List<Theory> = if seed % 3 == 0 { [found[seed / 3 % found.size].theory] } else { [] }
    (mine, offered) =
      share_out(record, missing, kept, dismissed: dismissed.map(it => it.dismissal()))
    check(record, found.filter(it => not dismissed.has(it.theory)), mine, offered)
  }
}

test "the suggestions and their rivals are those of the slow model" {
  set_time_limit(120s)
  for_each_day((record, found, mine, offered) => {
    expected = slow_suggestions(record, found, mine)
    expect offered.size == expected.size
    expect offered.all(it => expected.has((it.candidate.theory, it.has_rivals)))
  })
}

test "no count backs more things than it has room for" {
  set_time_limit(120s)
  var full = 0
  for_each_day((record, _, mine, offered) => {
    for count in record.scans.filter(scan => model.surplus_at(record.scans, scan) > 0) {
      supported =
        mine.filter(it => it.verdict() == :supported and it.supporting_counts().has(count))
      strong = offered.filter(it => it.is_strong() and it.candidate.counts.has(count))
      backed =
        Set.of(supported.map(it => it.theory.item) + strong.map(it => it.candidate.theory.item))
      room = model.room_at(record.scans, count, [])
      expect backed.size <= room
      if backed.size == room > 0 { full += 1 }
    }
  })

  expect full >= 100
}
