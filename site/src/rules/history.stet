// The scan history: every pasted scan, once, in order of time. Nothing can change one once it's
// made.
import ./copies { without_copies }
import ./items { Item }
import ./ledger { Ledger }
import ./meaning { as_written, is_in_order, says_the_same, times_written }
import ./scans { Scan }

part proofs/history

pub type History { pub readonly scans: List<Scan> }
  claim every scan in @scans { scan.is_real() }
  claim is_in_order(@scans)

// Copies go before ties are settled, so that a second paste has no say in the order.
pub fn History.of(pasted: [Scan]) -> History {
  // It invents no scan, alters none but to guess its place, and has none more often than the paste.
  claim every scan: Scan {
    times_written(result.scans, scan) <= times_written(pasted, scan)
  }

  // It only leaves a scan out if it has another that says the same.
  claim every scan in pasted {
    if scan.is_real() {
      any kept in result.scans { says_the_same(as_written(kept), as_written(scan)) }
    }
  }

  by_time = pasted.sorted_by(scan => scan.time)
  once = without_copies(by_time)
  untied = with_unpacking_first(once)
  tidied = with_places(untied)
  prove every scan in pasted {
    any kept in once { says_the_same(kept, scan) }
  }

  prove every index, scan in untied { as_written(tidied[index]) == as_written(scan) }

  History { scans: tidied.filter(scan => scan.is_real()) }
}

// The different times at which something was scanned.
pub fn History.moments(self) -> List<Moment> {
  claim every time: Moment { result.has(time) == @scans.any(scan => scan.time == time) }
  claim every index in 1..result.size { result[index - 1] < result[index] }

  var times = List<Moment>()
  for scan in @scans {
    if times.last() != scan.time { times.push(scan.time) }
  }

  times
}

// Just the scans at these positions, with the places that the whole history guessed for them.
pub fn History.excerpt(self, positions: [Size]) -> History {
  History { scans: positions.sorted().map(position => @scans[position]) }
}

// How many of these scans had happened once `time` was over.
pub fn count_until(scans: [Scan], time: Moment) -> Size {
  claim result <= scans.size
  claim if is_in_order(scans) {
    every position, scan in scans { (position < result) == (scan.time <= time) }
  }

  scans.find_where(scan => scan.time > time) else scans.size
}

// An unpacking moves up to just before a scan of the same time that would otherwise take the thing
// out of its container. Other ties stay in the order that they were pasted in.
fn with_unpacking_first(scans: [Scan]) -> List<Scan> {
  proved require is_in_order(scans)
  claim is_in_order(result) and is_permutation(result, scans)

  unpackings = unpackings_in(scans)
  var ledger = Ledger(), played = Set<Size>()
  for position, scan in scans {
    invariant is_played(ledger.scans, played, scans, position)

    due = displaced_by(ledger, scan).filter_map(item => {
      candidates = try unpackings.get((scan.time, item, try ledger.holder(item)))
      candidates.first_where(candidate => not played.has(candidate))
    })

    prove every next in due { next < scans.size and scans[next].time == scan.time }
    turns = due.sorted() + [position]
    prove every next in turns { next < scans.size and scans[next].time == scan.time }
    for at, next in turns {
      invariant is_played(ledger.scans, played, scans, position)
      invariant every done in turns[..at] { played.has(done) }

      if played.has(next) { continue }
      played.add(next)
      ledger.add(scans[next])
    }
  }

  proof plays_each_once(played, scans)
  ledger.scans
}

// The positions of the scans that unpack each thing from each container at each time.
fn unpackings_in(scans: [Scan]) -> Map<(Moment, Item, Item), List<Size>> {
  claim every key, positions in result {
    every position in positions { position < scans.size and scans[position].time == key.0 }
  }

  var unpackings = Map<(Moment, Item, Item), List<Size>>()
  for position, scan in scans {
    if scan.action is :unpacked(container) {
      unpackings.get_or_insert((scan.time, scan.item, container), []).push(position)
    }
  }

  unpackings
}

// The things that a scan would take out of their container without unpacking them.
fn displaced_by(ledger: Ledger, scan: Scan) -> List<Item> {
  match scan.action {
    :packed(container) if ledger.holder(scan.item) != container => [scan.item]
    :counted(0) => ledger.contents(scan.item)
    else => []
  }
}

// A scan with no place probably happened wherever one of its labels was last seen.
fn with_places(scans: [Scan]) -> List<Scan> {
  claim result.map(as_written) == scans.map(as_written)
  claim every scan: Scan { times_written(result, scan) == times_written(scans, scan) }

  var ledger = Ledger()
  for position, scan in scans {
    invariant ledger.scans.map(as_written) == scans[..position].map(as_written)
    invariant every other: Scan {
      times_written(ledger.scans, other) == times_written(scans[..position], other)
    }

    if scan.place is none and last_place(ledger, scan.labels()) is some(place) {
      ledger.add(Scan { ..scan, place, is_place_guessed: true })
    } else {
      ledger.add(scan)
    }
  }

  ledger.scans
}

fn last_place(ledger: Ledger, labels: [Item]) -> Text? {
  sightings = labels.filter_map(item => ledger.last_sighting(item))
  placed = sightings.filter(sighting => sighting.scan.place is not none)
  (try placed.max_by(sighting => sighting.position)).scan.place
}
