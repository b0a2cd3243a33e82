// Exports often overlap, so this tells the copies of a scan from its real repeats.
import ./items { Item }
import ./meaning { is_in_order, says_the_same, times_written }
import ./scans { Scan }

// `content` is the scan without its line number, so a copy has the same.
data Entry { position: Size, content: Scan }

pub fn without_copies(scans: [Scan]) -> List<Scan> {
  claim if is_in_order(scans) { is_in_order(result) }
  claim every scan: Scan { times_written(result, scan) <= times_written(scans, scan) }
  claim every scan in scans {
    any kept in result { says_the_same(kept, scan) }
  }

  kept = positions_to_keep(scans)
  var once = List<Scan>()
  for position, scan in scans {
    invariant every other: Scan {
      times_written(once, other) <= times_written(scans[..position], other)
    }

    invariant every earlier in 0..position {
      if kept.has(earlier) { once.has(scans[earlier]) }
    }

    if kept.has(position) { once.push(scan) }
  }

  once
}

fn positions_to_keep(scans: [Scan]) -> Set<Size> {
  claim every scan in scans {
    any position in result {
      position < scans.size and says_the_same(scans[position], scan)
    }
  }

  groups = grouped(scans)
  var kept = Set<Size>()
  for index, group in groups {
    invariant every done in groups[..index] {
      every entry in done { is_covered(entry, kept, scans) }
    }

    originals = without_idle_repeats(without_repeated_runs(group))
    spec before = kept
    for at, entry in originals {
      invariant every position in before { kept.has(position) }
      invariant every added in originals[..at] { kept.has(added.position) }

      kept.add(entry.position)
    }
  }

  prove every position, scan in scans { is_covered(entry_for(position, scan), kept, scans) }
  kept
}

// Whether a scan that says the same as this entry is kept.
spec fn is_covered(entry: Entry, kept: Set<Size>, scans: [Scan]) -> Bool {
  any position in kept {
    position < scans.size and says_the_same(scans[position], entry.content)
  }
}

// Each group has one thing's scans at one time.
fn grouped(scans: [Scan]) -> List<List<Entry>> {
  claim every group in result {
    every entry in group { is_from(entry, scans) }
  }

  claim every position, scan in scans {
    any group in result { group.has(entry_for(position, scan)) }
  }

  var groups = Map<(Moment, Item), List<Entry>>()
  for position, scan in scans {
    invariant every _, group in groups {
      every entry in group { is_from(entry, scans) }
    }

    invariant every index in 0..position {
      groups.get((scans[index].time, scans[index].item)) is some(group)
        and group.has(entry_for(index, scans[index]))
    }

    groups.get_or_insert((scan.time, scan.item), []).push(entry_for(position, scan))
  }

  groups.values()
}

fn entry_for(position: Size, scan: Scan) -> Entry {
  Entry { position, content: Scan { ..scan, line: 0 } }
}

spec fn is_from(entry: Entry, scans: [Scan]) -> Bool {
  entry.position < scans.size and entry == entry_for(entry.position, scans[entry.position])
}

spec fn lacks_only_copies(kept: [Entry], group: [Entry]) -> Bool {
  (every entry in kept { group.has(entry) }) and every entry in group {
    any other in kept { other.content == entry.content }
  }
}

// A run of scans that comes straight after the same run is a copy. The longest runs go first, so
// that a paste which is there twice loses just its second half.
fn without_repeated_runs(group: [Entry]) -> List<Entry> {
  claim lacks_only_copies(result, group)

  var kept = group.list()
  for length in reverse 1..=group.size / 2 {
    var start = length
    while start + length <= kept.size {
      if is_same_run(kept[start - length..start], kept[start..start + length]) {
        kept.remove_range(start, start + length)
      } else {
        start += 1
      }
    }
  }

  kept
}

fn is_same_run(first: [Entry], second: [Entry]) -> Bool {
  require first.size == second.size
  claim result == every index, entry in first { entry.content == second[index].content }

  for index, entry in first {
    if entry.content != second[index].content { return false }
  }

  true
}

// Any other repeat is a copy too, unless it moves the thing back in or back out.
fn without_idle_repeats(group: [Entry]) -> List<Entry> {
  claim lacks_only_copies(result, group)

  var kept = List<Entry>(), known = Set<Scan>(), holder: Item? = none
  for entry in group {
    invariant every content in known {
      any other in kept { other.content == content }
    }

    (is_move, next_holder): (Bool, Item?) = match entry.content.action {
      :packed(container) => (holder != container, some(container))
      :unpacked(container) => (holder == container, none)
      else => (false, holder)
    }

    if known.has(entry.content) and not is_move { continue }
    known.add(entry.content)
    holder = next_holder
    kept.push(entry)
  }

  kept
}
