// The scan history: every pasted scan, once, in order of time. Nothing can change one once it's
// made.
import ./copies { without_copies }
import ./items { Item }
import ./ledger { Ledger }
import ./scans { Scan }

pub type History { pub readonly scans: List<Scan> }
  claim every scan in @scans { scan.is_real() }

// Copies go before ties are settled, so that a second paste has no say in the order.
pub fn History.of(pasted: [Scan]) -> History {
  once = without_copies(pasted.sorted_by(scan => scan.time))
  tidied = with_places(with_unpacking_first(once))
  History { scans: tidied.filter(scan => scan.is_real()) }
}

// The different times at which something was scanned.
pub fn History.moments(self) -> List<Moment> {
  var times = List<Moment>()
  for scan in @scans {
    if times.last() != scan.time { times.push(scan.time) }
  }

  times
}

// How many of these scans had happened once `time` was over.
pub fn count_until(scans: [Scan], time: Moment) -> Size {
  claim result <= scans.size

  scans.find_where(scan => scan.time > time) else scans.size
}

// An unpacking moves up to just before a scan of the same time that would otherwise take the thing
// out of its container. Other ties stay in the order that they were pasted in.
fn with_unpacking_first(scans: [Scan]) -> List<Scan> {
  var unpackings = Map<(Moment, Item, Item), List<Size>>()
  for position, scan in scans {
    if scan.action is :unpacked(container) {
      unpackings.get_or_insert((scan.time, scan.item, container), []).push(position)
    }
  }

  var ledger = Ledger(), played = Set<Size>()
  for position, scan in scans {
    if played.has(position) { continue }
    due = displaced_by(ledger, scan).filter_map(item => {
      candidates = try unpackings.get((scan.time, item, try ledger.holder(item)))
      candidates.first_where(candidate => not played.has(candidate))
    })

    for next in due.sorted() + [position] {
      played.add(next)
      ledger.add(scans[next])
    }
  }

  ledger.scans
}

// The things that a scan would take out of their container without unpacking them.
fn displaced_by(ledger: Ledger, scan: Scan) -> List<Item> {
  match scan.action {
    :packed(container) if ledger.holder(scan.item) != container => [scan.item]
    :counted(0) => ledger.contents(scan.item)
    else => []
  }
}

// A scan with no place probably happened wherever one of its labels was last seen.
fn with_places(scans: [Scan]) -> List<Scan> {
  var ledger = Ledger()
  for scan in scans {
    if scan.place is none and last_place(ledger, scan.labels()) is some(place) {
      ledger.add(Scan { ..scan, place, is_place_guessed: true })
    } else {
      ledger.add(scan)
    }
  }

  ledger.scans
}

fn last_place(ledger: Ledger, labels: [Item]) -> Text? {
  sightings = labels.filter_map(item => ledger.last_sighting(item))
  placed = sightings.filter(sighting => sighting.scan.place is not none)
  (try placed.max_by(sighting => sighting.position)).scan.place
}
