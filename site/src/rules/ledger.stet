// Plays scans in order, and keeps track of what's inside what and when each thing was last seen.
import ./items { Item }
import ./meaning {
  is_honest, is_recorded_inside, last_scan_reaches, recorded_holder, recorded_miss, still_places,
}
import ./scans { Scan, Sighting }

// `since` is the position of the scan that put the item there.
type Link { holder: Item, since: Size }

pub type Ledger {
  pub readonly scans: List<Scan>,
  links: Map<Item, Link>,
  last_read: Map<Item, Size>,
  dropped: Map<Item, Item>,
}
  // The ledger says just what the scans say.
  claim every item: Item { @links.get(item)?.holder == recorded_holder(@scans, item) }
  claim every item: Item { @dropped.get(item) == recorded_miss(@scans, item) }
  // A link has held without a break since it was made.
  claim every item, link in @links {
    link.since < @scans.size and every position in link.since..@scans.size {
      recorded_holder(@scans[..position + 1], item) == link.holder
    }
  }
  // It was made by a scan that read the item or moved it, so it hides no sighting.
  claim every item, link in @links {
    @scans[link.since].reads(item) or recorded_holder(@scans[..link.since], item) != link.holder
  }
  // `last_read` has the last scan that read each label.
  claim every item, position in @last_read {
    position < @scans.size and @scans[position].reads(item)
  }
  claim every item: Item {
    every position, scan in @scans {
      if scan.reads(item) { @last_read.get(item) is some(last) and position <= last }
    }
  }

pub fn Ledger.new() -> Ledger {
  claim result.scans.is_empty()

  Ledger { scans: [], links: Map(), last_read: Map(), dropped: Map() }
}

pub fn Ledger.after(scans: [Scan]) -> Ledger {
  claim result.scans == scans

  var ledger = Ledger()
  for scan in scans { ledger.add(scan) }
  ledger
}

pub fn Ledger.add(edit self, scan: Scan) {
  claim @scans == old @scans + [scan]

  position = @scans.size
  if scan.action == :counted(0) {
    inside = @contents(scan.item)
    for index, item in inside {
      invariant every other: Item {
        @dropped.get(other)
          == if inside[..index].has(other) { some(scan.item) } else { recorded_miss(@scans, other) }
      }

      @dropped[item] = scan.item
    }
  }

  match scan.action {
    // A theory that only repeats the record moves nothing, so the item keeps what it has inherited.
    :supposed(holder) if @links.get(scan.item)?.holder == holder => {}
    :packed(holder) | :supposed(holder) => @links[scan.item] = Link { holder, since: position }
    :unpacked(_) => _ = @links.swap_remove(scan.item)
    :counted(0) => @links.retain((_, link) => link.holder != scan.item)
    :counted(_) | :seen => {}
  }

  if scan.is_real() { @last_read[scan.item] = position }
  _ = @dropped.swap_remove(scan.item)
  if scan.container() is some(container) {
    @last_read[container] = position
    _ = @dropped.swap_remove(container)
  }

  @scans.push(scan)
}

// Everything that has been scanned so far, in the order that it first was.
pub fn Ledger.items(self) -> List<Item> {
  claim every item: Item { result.has(item) == @scans.any(scan => scan.reads(item)) }

  @last_read.keys()
}

pub fn Ledger.holder(self, item: Item) -> Item? {
  claim result == recorded_holder(@scans, item)

  @links.get(item)?.holder
}

// The container that was found empty when it should have held the item, unless the item has been
// scanned since.
pub fn Ledger.missed_from(self, item: Item) -> Item? {
  claim result == recorded_miss(@scans, item)

  @dropped.get(item)
}

// Whether it's only a theory that has the item in its container, or that container in another.
pub fn Ledger.is_supposed(self, item: Item) -> Bool {
  link = @links.get(item) else return false
  not @scans[link.since].is_real() or @is_supposed(link.holder)
}

// What's directly inside a container.
pub fn Ledger.contents(self, container: Item) -> List<Item> {
  claim every item: Item {
    result.has(item) == (recorded_holder(@scans, item) == container)
  }

  var inside = List<Item>()
  for item, link in @links {
    if link.holder == container { inside.push(item) }
  }

  inside
}

// The containers around an item, from the innermost outward.
pub fn Ledger.containers_around(self, item: Item) -> List<Item> {
  claim every container: Item {
    result.has(container) == is_recorded_inside(@scans, item, container)
  }

  holder = @holder(item) else return []
  [holder] + @containers_around(holder)
}

// The last scan that read the item's own label.
pub fn Ledger.last_direct(self, item: Item) -> Sighting? {
  claim if result is some(sighting) {
    sighting.evidence == :direct and is_honest(sighting, @scans, item)
  }

  claim every position, scan in @scans {
    if scan.reads(item) { result is some(sighting) and position <= sighting.position }
  }

  position = try @last_read.get(item)
  Sighting { scan: @scans[position], position, evidence: :direct }
}

// The item's last direct scan, or a later one that it inherits from the container that it's in now.
pub fn Ledger.last_sighting(self, item: Item) -> Sighting? {
  claim if result is some(sighting) { is_honest(sighting, @scans, item) }
  claim last_scan_reaches(@scans, item)
    == (result is some(last) and last.position == @scans.size - 1)

  // It's the latest scan that still places the item, so it's neither disproved nor stale.
  claim if result is some(sighting) { still_places(@scans, sighting.position, item) }
  claim if result is some(sighting) and sighting.evidence is :assumed(via) {
    is_recorded_inside(@scans, item, via)
  }

  claim every position in 0..@scans.size {
    if still_places(@scans, position, item) {
      result is some(sighting) and position <= sighting.position
    }
  }

  own = @last_direct(item)
  link = @links.get(item) else return own
  outer = @last_sighting(link.holder) else return own
  if outer.position < link.since { return own }
  if own is some(direct) and direct.position >= outer.position { return own }
  via = match outer.evidence {
    :direct => link.holder
    :assumed(container) => container
  }

  Sighting { ..outer, evidence: :assumed(via) }
}
