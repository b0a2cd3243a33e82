// The things that would mislead a clerk, each proved never to happen. They're worded from the
// clerk's side, so that a slip in meaning.stet can't hide them.
import ./history { History }
import ./items { Item }
import ./ledger { Ledger }
import ./meaning { recorded_holder }
import ./scans { Scan }
import ./theories { Theory }
import ./trails { trail }

pub proof fn is_never_in_two_containers(ledger: Ledger, item: Item, first: Item, second: Item) {
  claim if ledger.contents(first).has(item) and ledger.contents(second).has(item) {
    first == second
  }
}

// Between being unpacked and being put into something again, a parcel inherits nothing.
pub proof fn inherits_nothing_once_unpacked(scans: [Scan], item: Item, unpacked: Size, end: Size) {
  require unpacked < end <= scans.size
  require scans[unpacked].item == item and scans[unpacked].action is :unpacked(_)
  require every later in unpacked..end { not puts_away(scans[later], item) }
  claim every sighting in trail(scans, item) {
    if sighting.position == end - 1 { sighting.evidence == :direct }
  }

  stays_loose(scans, item, unpacked, end)
}

// Nor does it inherit anything before it's first put into something.
pub proof fn inherits_nothing_until_packed(scans: [Scan], item: Item, end: Size) {
  require end <= scans.size
  require every earlier in 0..end { not puts_away(scans[earlier], item) }
  claim every sighting in trail(scans, item) {
    if sighting.position == end - 1 { sighting.evidence == :direct }
  }

  stays_loose(scans, item, 0, end)
}

// No theory can make it look as if something had really been scanned when it wasn't.
pub proof fn theory_invents_no_sighting(theory: Theory, record: History, item: Item) {
  claim every sighting in trail(theory.applied_to(record), item) {
    record.scans.has(sighting.scan) and (sighting.evidence == :direct) == sighting.scan.reads(item)
  }
}

spec fn puts_away(scan: Scan, item: Item) -> Bool {
  scan.item == item and scan.action is :packed(_) | :supposed(_)
}

proof fn stays_loose(scans: [Scan], item: Item, start: Size, end: Size) {
  require start <= end <= scans.size
  require start == 0
    or (start < end and scans[start].item == item and scans[start].action is :unpacked(_))
  require every position in start..end { not puts_away(scans[position], item) }
  claim recorded_holder(scans[..end], item) is none

  if end > 0 and (start == 0 or end > start + 1) { stays_loose(scans, item, start, end - 1) }
}
