// Things that arrive together are often scanned from the inside out. So a thing that's scanned
// where its container wasn't last seen was still with it, if the container is next seen there.
import ./items { Item }
import ./ledger { Ledger }

// The scan at `position` read a thing that was then recorded in `container`.
pub data Arrival { item: Item, container: Item, position: Size }

// The arrivals that are waiting for each container's next sighting.
pub type Waiting { arrivals: Map<Item, List<Arrival>> }

pub fn Waiting.new() -> Waiting { Waiting { arrivals: Map() } }

pub fn Waiting.add(edit self, arrival: Arrival) {
  @arrivals.get_or_insert(arrival.container, []).push(arrival)
}

// Ends the wait for each container that the ledger's last scan is a sighting of, really or by
// assumption. Returns those of their arrivals that were at that scan's place.
pub fn Waiting.take_joined(edit self, ledger: Ledger) -> List<Arrival> {
  last = ledger.scans.size - 1
  var joined = List<Arrival>()
  for container in @arrivals.keys() {
    if ledger.last_sighting(container)?.position != last { continue }
    for arrival in @arrivals.swap_remove(container) else [] {
      if ledger.scans[arrival.position].place == ledger.scans[last].place { joined.push(arrival) }
    }
  }

  joined
}
