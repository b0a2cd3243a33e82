// The scan history: every pasted scan, once, in order of time. Nothing can change one once it's
// made.
import ./copies { without_copies }
import ./items { Item }
import ./ledger { Ledger }
import ./scans { Scan }

pub type History { pub readonly scans: List<Scan> }
  claim every scan in @scans { scan.is_real() }

// Scans with the same time stay in the order that they were pasted in.
pub fn History.of(pasted: [Scan]) -> History {
  tidied = with_places(without_copies(pasted.sorted_by(scan => scan.time)))
  History { scans: tidied.filter(scan => scan.is_real()) }
}

// The different times at which something was scanned.
pub fn History.moments(self) -> List<Moment> {
  var times = List<Moment>()
  for scan in @scans {
    if times.last() != scan.time { times.push(scan.time) }
  }

  times
}

// How many of these scans had happened once `time` was over.
pub fn count_until(scans: [Scan], time: Moment) -> Size {
  claim result <= scans.size

  scans.find_where(scan => scan.time > time) else scans.size
}

// A scan with no place probably happened wherever one of its labels was last seen.
fn with_places(scans: [Scan]) -> List<Scan> {
  var ledger = Ledger()
  for scan in scans {
    if scan.place is none and last_place(ledger, scan.labels()) is some(place) {
      ledger.add(Scan { ..scan, place, is_place_guessed: true })
    } else {
      ledger.add(scan)
    }
  }

  ledger.scans
}

fn last_place(ledger: Ledger, labels: [Item]) -> Text? {
  sightings = labels.filter_map(item => ledger.last_sighting(item))
  placed = sightings.filter(sighting => sighting.scan.place is not none)
  (try placed.max_by(sighting => sighting.position)).scan.place
}
