// What a list of scans means, said as plainly as possible. None of this runs on the page. The
// claims in ledger.stet and trails.stet hold the real code to it.
import ./items { Item }
import ./scans { Scan, Sighting }

// The container that an item is recorded as directly inside, once these scans have happened.
pub spec fn recorded_holder(scans: [Scan], item: Item) -> Item? {
  claim if result is some(holder) { item.fits_in(holder) }

  last = scans.last() else return none
  before = recorded_holder(scans[..scans.size - 1], item)
  match last.action {
    :packed(container) | :supposed(container) if last.item == item => container
    :unpacked(_) if last.item == item => none
    :counted(0) if before == last.item => none
    else => before
  }
}

// The container that was found empty when it should have held an item, unless the item has been
// scanned or moved since.
pub spec fn recorded_miss(scans: [Scan], item: Item) -> Item? {
  last = scans.last() else return none
  earlier = scans[..scans.size - 1]
  if last.item == item or last.reads(item) { return none }
  if last.action == :counted(0) and recorded_holder(earlier, item) == last.item { return last.item }
  recorded_miss(earlier, item)
}

// Whether an item is recorded as inside a container, at any depth.
pub spec fn is_recorded_inside(scans: [Scan], item: Item, container: Item) -> Bool {
  decreases Int(items.Kind.truck) - Int(item.kind)

  holder = recorded_holder(scans, item) else return false
  holder == container or is_recorded_inside(scans, holder, container)
}

// A sighting is direct only if the item's own label was read. Any other is assumed, and comes from
// a container that the item was recorded as inside at that very scan.
pub spec fn is_honest(sighting: Sighting, scans: [Scan], item: Item) -> Bool {
  scan = scans.get(sighting.position) else return false
  sighting.scan == scan and match sighting.evidence {
    :direct => scan.reads(item)
    :assumed(via) => not scan.reads(item)
      and scan.reads(via)
      and is_recorded_inside(scans[..sighting.position + 1], item, via)
  }
}

// Whether the last of these scans read the item, or a container that it's recorded as inside.
pub spec fn last_scan_reaches(scans: [Scan], item: Item) -> Bool {
  scan = scans.last() else return false
  if not scan.is_real() { return false }
  scan.reads(item)
    or is_recorded_inside(scans, item, scan.item)
    or (scan.container() is some(container) and is_recorded_inside(scans, item, container))
}

// Whether the scan at `position` still says where an item is, now that all these scans have
// happened. One that read the item always does. One that it inherited does so only until the item,
// or a container in between, leaves the container that it was then in.
pub spec fn still_places(scans: [Scan], position: Int, item: Item) -> Bool {
  decreases Int(items.Kind.truck) - Int(item.kind)

  scan = scans.get(position) else return false
  if scan.reads(item) { return true }
  holder = recorded_holder(scans, item) else return false
  has_stayed_in(scans, position, item, holder) and still_places(scans, position, holder)
}

// Whether an item has been directly inside a container without a break, from `position` on.
pub spec fn has_stayed_in(scans: [Scan], position: Int, item: Item, container: Item) -> Bool {
  every later in 0..scans.size {
    if later >= position { recorded_holder(scans[..later + 1], item) == container }
  }
}

pub spec fn is_in_order(scans: [Scan]) -> Bool {
  every later in 0..scans.size {
    every earlier in 0..later { scans[earlier].time <= scans[later].time }
  }
}

// Two lines say the same if they differ in nothing but their numbers.
pub spec fn says_the_same(first: Scan, second: Scan) -> Bool {
  Scan { ..first, line: second.line } == second
}

// A scan without any place that was guessed for it.
pub spec fn as_written(scan: Scan) -> Scan {
  if scan.is_place_guessed { Scan { ..scan, place: none, is_place_guessed: false } } else { scan }
}

// How many of these scans were written just so, down to the line number.
pub spec fn times_written(scans: [Scan], written: Scan) -> Int {
  scans.count(scan => as_written(scan) == written)
}
