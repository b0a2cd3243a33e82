// Finds when two things were first at one place.
import ./excerpts { Index }
import ./items { Item }
import ./ledger { Ledger }

// Where a thing was last placed, really or by assumption, from the end of a moment on.
pub data Stay { from: Moment, place: Text? }

pub fn stays(index: Index, item: Item) -> List<Stay> {
  scans = index.reading(index.around(item)).scans
  var ledger = Ledger(), found = List<Stay>()
  for position, scan in scans {
    ledger.add(scan)
    if scans.get(position + 1)?.time == scan.time { continue }
    place = ledger.last_sighting(item)?.scan.place
    if found.last()?.place != place { found.push(Stay { from: scan.time, place }) }
  }

  found
}

pub fn first_meeting(first: [Stay], second: [Stay], since: Moment) -> Moment? {
  changes = first.map(stay => stay.from) + second.map(stay => stay.from)
  moments = [since] + changes.filter(moment => moment > since).sorted()
  moments.first_where(
    moment => place_at(first, moment) is some(place) and place_at(second, moment) == place
  )
}

fn place_at(all: [Stay], moment: Moment) -> read Text? {
  all.last_where(stay => stay.from <= moment)?.place
}
