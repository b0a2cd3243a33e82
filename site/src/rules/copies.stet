// Exports often overlap, so this tells the copies of a scan from its real repeats.
import ./items { Item }
import ./scans { Scan }

// `content` is the scan without its line number, so a copy has the same.
data Entry { position: Size, content: Scan }

pub fn without_copies(scans: [Scan]) -> List<Scan> {
  var groups = Map<(Moment, Item), List<Entry>>()
  for position, scan in scans {
    entry = Entry { position, content: Scan { ..scan, line: 0 } }
    groups.get_or_insert((scan.time, scan.item), []).push(entry)
  }

  kept = groups.values().flat_map(group => without_idle_repeats(without_repeated_runs(group)))
  kept.map(entry => entry.position).sorted().map(position => scans[position])
}

// A run of scans that comes straight after the same run is a copy. The longest runs go first, so
// that a paste which is there twice loses just its second half.
fn without_repeated_runs(group: [Entry]) -> List<Entry> {
  var kept = group.list()
  for length in reverse 1..=group.size / 2 {
    var start = length
    while start + length <= kept.size {
      if is_same_run(kept[start - length..start], kept[start..start + length]) {
        kept.remove_range(start, start + length)
      } else {
        start += 1
      }
    }
  }

  kept
}

fn is_same_run(first: [Entry], second: [Entry]) -> Bool {
  for index, entry in first {
    if entry.content != second[index].content { return false }
  }

  true
}

// Any other repeat is a copy too, unless it moves the thing back in or back out.
fn without_idle_repeats(group: [Entry]) -> List<Entry> {
  var kept = List<Entry>(), known = Set<Scan>(), holder: Item? = none
  for entry in group {
    (is_move, next_holder): (Bool, Item?) = match entry.content.action {
      :packed(container) => (holder != container, some(container))
      :unpacked(container) => (holder == container, none)
      else => (false, holder)
    }

    if known.has(entry.content) and not is_move { continue }
    known.add(entry.content)
    holder = next_holder
    kept.push(entry)
  }

  kept
}
