// Says which theories about lost things must fare alike, so that one trial can do for them all.
//
// A lost thing's label isn't read again once its theory starts. So all that can be for or against
// the theory is the later checks of the new container, the later counts of the old one, and any
// later scan of something inside the thing.
import ./excerpts { Index }
import ./items { Item }
import ./mismatches { Mismatch }
import ./partings { Parting }
import ./theories { Theory }

// Theories with equal likenesses have the same verdict, supporting counts and destination.
pub data Likeness {
  container: Item,
  // How many counts of the container, and unpackings from it, are still to come.
  checks_to_come: Int,
  // A later count of the old container is against the thing's having left it.
  is_opposed: Bool,
  // The positions of those counts, if the old container may have carried the new one. They then
  // bear on whether the new one strayed.
  carrier_counts: List<Size>,
  // The thing, if its theory has to be tried by itself.
  alone: Item?,
}

pub fn likeness(
  index: Index,
  mismatched: Map<Int, Mismatch>,
  lost: Parting,
  theory: Theory,
) -> Likeness {
  scans = index.record.scans
  (container, from) = (theory.container, theory.from)
  checks_to_come = index.read_at(container).count(at => {
    scan = scans[at]
    scan.time > from and (scan.action is :counted(_) or scan.action == :unpacked(container))
  })

  counts = counts_of_old_container(index, lost).filter(at => scans[at].time > from)
  is_seen_inside =
    index.within(lost.item).any(it => index.read_at(it).any(at => scans[at].time > from))

  carrier_counts = counts.filter(at => index.around(container).has(scans[at].item))

  // A thing that was scanned away from the carrier can explain a short count there, until it's
  // moved.
  may_explain = carrier_counts.first() is some(first)
    and index.read_at(lost.item).any(at => index.contents_read_at(scans[first].item).has(at))
  Likeness {
    container,
    checks_to_come,
    is_opposed: counts.any(at => mismatched.get(at)?.is_shortage() != true),
    carrier_counts,
    alone: if is_seen_inside or may_explain { lost.item } else { none },
  }
}

// Their positions, from when the thing was last sure to be inside until that's found empty.
fn counts_of_old_container(index: Index, lost: Parting) -> List<Size> {
  old_container = lost.absence?.container else return []
  later = index.counted_at(old_container).filter(at => at > lost.last_sure.position)
  emptied = later.find_where(at => not index.is_tally(at)) else later.size
  later[..emptied].list()
}
