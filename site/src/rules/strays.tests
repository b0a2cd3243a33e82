// Holds the search list to the README's rule on straying, by a slow model of that rule. The model
// uses only the ledger and the trails, which are proved.
import ./examples { Step, named, scans_from, scans_in }
import ./history { History }
import ./items { Item }
import ./leads
import ./ledger { Ledger }
import ./mismatches
import ./partings
import ./scans { Scan, Sighting }
import ./search { Place }
import ./trails { trail }

fn last_read(log: [Scan], item: Item) -> Sighting? {
  trail(log, item).last_where(sighting => sighting.evidence == :direct)
}

// How far over or under each count of the item's container was, from the item's last scan on.
fn later_counts(log: [Scan], item: Item) -> List<Int> {
  own = last_read(log, item) else return []
  var errors = List<Int>()
  for position in own.position + 1..log.size {
    (scan, before) = (log[position], Ledger.after(log[..position]))
    if scan.action is :counted(count) and before.holder(item) == scan.item {
      errors.push(Int(count) - before.contents(scan.item).size)
    }
  }

  errors
}

fn scan_astray(log: [Scan], item: Item) -> Scan? {
  own = try last_read(log, item)
  if own.scan.place is none or own.scan.is_place_guessed { return none }
  container = trail(log, try Ledger.after(log[..own.position + 1]).holder(item))
  before = try container.last_where(it => it.position <= own.position)?.scan.place
  after = container.first_where(it => it.position > own.position)?.scan.place
  if before == own.scan.place or after == own.scan.place or later_counts(log, item).has(0) {
    return none
  }

  own.scan
}

fn innermost_astray(log: [Scan], item: Item) -> Scan? {
  if scan_astray(log, item) is some(scan) { return scan }
  has_left = later_counts(log, item).last_where(error => error <= 0) is some(last) and last < 0
  if has_left { return none }
  innermost_astray(log, try Ledger.after(log).holder(item))
}

fn places_for(log: [Scan], parcel: Item) -> List<Place> {
  ledger = Ledger.after(log)
  clues = partings.clues(ledger, mismatches.mismatches(log), [parcel])
  search.places_to_search(
    leads.strongest(clues.flat_map(clue => leads.from_clue(ledger, clue))),
    [],
  )
}

// The histories that lead up to the last step, after P1 has been put three containers deep.
fn histories(steps: [Step]) -> List<List<Scan>> {
  start = scans_in(
    "1969-12-31\n08:00 pack P1 BAG1 Leeds\n08:00 pack P2 BAG1\n08:10 pack BAG1 CAGE1\n08:20 pack CAGE1 VAN1"
  )
  log = History.of(start + scans_from(steps)).scans
  List.filled_by(log.size, last => log[..=last].list())
}

test "the place where a parcel or its container strayed is searched first" (steps: List<Step>) {
  for log in histories(steps) {
    scan = innermost_astray(log, named("P1")) else continue
    first = places_for(log, named("P1"))[0]
    expect first.name == scan.place and first.leads.map(lead => lead.reason.scan) == [scan]
  }
}

test "nothing is said to have been with its container where it strayed" (steps: List<Step>) {
  for log in histories(steps) {
    for lead in places_for(log, named("P1")).flat_map(place => place.leads) {
      if lead.reason.why == :last_together { expect scan_astray(log, lead.reason.item) is none }
    }
  }
}
