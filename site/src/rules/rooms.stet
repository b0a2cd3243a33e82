// How many things each high count has room for, and how much of that the clerk's theories take.
import ./items { Item }
import ./ledger { Ledger }
import ./mismatches { Mismatch }
import ./scans { Scan }
import ./trials { Finding, Trial, Verdict }

// `unrecorded` has each thing that was later unpacked from the container, and wasn't recorded in
// it.
pub data HighCount { scan: Scan, surplus: Int, unrecorded: List<Item> = [] }

pub fn high_counts(scans: [Scan], mismatched: Map<Int, Mismatch>) -> List<HighCount> {
  if not mismatched.any((_, mismatch) => mismatch.is_surplus()) { return [] }
  var ledger = Ledger(), found = Map<Item, List<HighCount>>()
  for position, scan in scans {
    if mismatched.get(position) is some(mismatch) and mismatch.is_surplus() {
      found.get_or_insert(scan.item, []).push(HighCount { scan, surplus: mismatch.extent() })
    }

    // A label that's new here isn't a mismatch, but it's still one of the things that were counted.
    if scan.action is :unpacked(container)
        and not ledger.containers_around(scan.item).has(container)
        and edit found.get(container) is some(earlier) {
      for edit count in earlier {
        if not count.unrecorded.has(scan.item) { count.unrecorded.push(scan.item) }
      }
    }

    ledger.add(scan)
  }

  found.values().flat_map(counts => counts)
}

// `supposed` has each thing that a theory of the clerk's, which the count supports, is about. Each
// thing counts once, so none of those is in `unrecorded` too.
pub data Room { count: Scan, size: Int, supposed: List<Item>, unrecorded: List<Item> }

pub fn rooms(counts: [HighCount], tried: [Trial]) -> List<Room> {
  counts.map(count => room_at(count, tried))
}

fn room_at(count: HighCount, tried: [Trial]) -> Room {
  claim result.count == count.scan and result.supposed.all_distinct(item => item)
  claim every item: Item {
    result.supposed.has(item)
      == tried.any(trial => trial.theory.item == item and trial.supporting_counts().has(count.scan))
  }

  claim result.size
    == max(0, count.surplus - count.unrecorded.count(item => not result.supposed.has(item)))

  supported = tried.filter(trial => trial.supporting_counts().has(count.scan))
  supposed = Set.of(supported.map(trial => trial.theory.item)).keys()
  unrecorded = count.unrecorded.filter(item => not supposed.has(item))
  Room { count: count.scan, size: max(0, count.surplus - unrecorded.size), supposed, unrecorded }
}

// Adds an objection for each count that supports the trial, but hasn't room for all the theories.
pub fn with_crowding(trial: Trial, all: [Room]) -> Trial {
  spec is_crowded = any room in all {
    trial.supporting_counts().has(room.count) and room.supposed.size > room.size
  }

  claim result.verdict() == if is_crowded { Verdict.mixed } else { trial.verdict() }
  claim identical(result, Trial { ..trial, findings: result.findings })

  counts = trial.supporting_counts()
  crowded = all.filter(room => counts.has(room.count) and room.supposed.size > room.size)
  objections = crowded.map(room => Finding {
    scan: room.count,
    point: :crowded(room.size, room.supposed.size, room.unrecorded),
  })

  Trial { ..trial, findings: (trial.findings + objections).sorted_by(it => it.scan.time) }
}
