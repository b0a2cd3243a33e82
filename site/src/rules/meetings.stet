// Finds when two things were first at one place.
import ./excerpts { Index }
import ./items { Item }
import ./ledger { Ledger }
import ./scans { Scan }

// Where a thing was last placed, really or by assumption, from the end of a moment on.
pub data Stay { from: Moment, place: Text? }

// A lost thing has no place while it's placed by a scan that its `last_sure` rules out.
pub fn stays(index: Index, item: Item, last_sure: Scan? = none) -> List<Stay> {
  scans = index.for_whereabouts(item).scans
  var ledger = Ledger(), found = List<Stay>()
  for position, scan in scans {
    ledger.add(scan)
    if scans.get(position + 1)?.time == scan.time { continue }
    placing = ledger.last_sighting(item)?.scan
    is_ruled_out = placing is some(earlier) and last_sure is some(sure) and rules_out(sure, earlier)
    place = if is_ruled_out { none } else { placing?.place }
    if found.last()?.place != place { found.push(Stay { from: scan.time, place }) }
  }

  found
}

// Once its container is found empty, a thing falls back to its own last scan, though a right count
// may have shown that it went further.
fn rules_out(sure: Scan, other: Scan) -> Bool {
  other.time < sure.time and sure.place is not none and other.place != sure.place
}

pub fn first_meeting(first: [Stay], second: [Stay], since: Moment) -> Moment? {
  changes = first.map(stay => stay.from) + second.map(stay => stay.from)
  moments = [since] + changes.filter(moment => moment > since).sorted()
  moments.first_where(
    moment => place_at(first, moment) is some(place) and place_at(second, moment) == place
  )
}

fn place_at(all: [Stay], moment: Moment) -> read Text? {
  all.last_where(stay => stay.from <= moment)?.place
}
