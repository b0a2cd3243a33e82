// A slow, plain model of README.md's rules, for the drawn tests to compare the page with. From the
// code it takes only the trails and what's inside what, which are proved to follow meaning.stet.
import ./items { Item }
import ./ledger { Ledger }
import ./scans { Scan, Sighting }
import ./trails { trail }

// What the outline should show: the last sighting in the trail that no empty scan has disproved.
pub fn last_seen(log: [Scan], item: Item) -> Sighting? {
  trail(log, item).last_where(sighting => not is_disproved(log, item, sighting))
}

// A bag that's found empty disproves all that its parcel inherited, but a truck only its own scans.
fn is_disproved(log: [Scan], item: Item, sighting: Sighting) -> Bool {
  :assumed(via) = sighting.evidence else return false
  for position in sighting.position + 1..log.size {
    scan = log[position]
    if scan.action == :counted(0)
        and not via.fits_in(scan.item)
        and Ledger.after(log[..position]).containers_around(item).has(scan.item) {
      return true
    }
  }

  false
}
