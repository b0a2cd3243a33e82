import ./examples { Step, named, scans_from, scans_in }
import ./mismatches { mismatches }
import ./model

fn lines_kept(text: Str) -> List<Int> { History.of(scans_in(text)).scans.map(scan => scan.line) }

test "scans are put in order of time, and ties keep their order" {
  text = "09:00 seen B York\n08:00 seen C Hull\n09:00 seen A York"
  expect lines_kept(text) == [2, 1, 3]
  expect History.of(scans_in(text)).moments().size == 2
}

test "an unpacking moves up to the scan that needs it, and no further" {
  start = "08:00 pack P1 BAG1\n08:00 pack P2 BAG1\n09:00 seen BAG1 York\n"
  unpackings = "09:00 seen BAG2 York\n09:00 unpack P2 BAG1\n09:00 unpack P1 BAG1"
  expect lines_kept("{start}09:00 pack P1 BAG2\n{unpackings}") == [1, 2, 3, 7, 4, 5, 6]
  expect lines_kept("{start}09:00 empty BAG1\n{unpackings}") == [1, 2, 3, 6, 7, 4, 5]
  line = each("09:00 pack P1 BAG1", "09:00 count BAG1 2", "09:00 empty BAG2")
  expect lines_kept("{start}{line}\n{unpackings}") == [1, 2, 3, 4, 5, 6, 7]
}

test "an unpacking stays put if it's later, or from another container" {
  line = each("09:01 unpack P1 BAG1", "09:00 unpack P1 BAG2", "09:00 unpack P1 BAG3")
  expect lines_kept("08:00 pack P1 BAG1\n09:00 pack P1 BAG2\n{line}") == [1, 2, 3]
}

test "pasting the same scans twice changes nothing" {
  text = "08:00 pack P1 BAG1\n08:00 pack P2 BAG1\n09:00 unpack P1 BAG1\n"
  expect lines_kept(text + text) == [1, 2, 3]
}

test "a parcel can be packed again within the same minute" {
  expect lines_kept("08:00 pack P1 BAG1\n08:00 unpack P1 BAG1\n08:00 pack P1 BAG1") == [1, 2, 3]
}

test "a parcel can be moved back, or unpacked again, within the same minute" {
  expect lines_kept("08:00 pack P1 BAG1\n08:00 pack P1 BAG2\n08:00 pack P1 BAG1") == [1, 2, 3]
  expect lines_kept("08:00 unpack P1 BAG1\n08:00 pack P1 BAG1\n08:00 unpack P1 BAG1") == [1, 2, 3]
}

test "a run that comes straight after itself counts once" {
  text = "08:00 pack P1 BAG1\n08:00 unpack P1 BAG1\n08:00 pack P1 BAG1\n"
  expect lines_kept(text.repeat(each(2, 3, 4))) == [1, 2, 3]
  expect lines_kept(text + "08:00 unpack P1 BAG1") == [1, 2]
}

test "a repeat that moves nothing is a copy, wherever it is" {
  text = "09:00 unpack P1 BAG1\n09:00 pack P1 BAG2\n09:00 seen P1 York\n"
  expect lines_kept(text + text.lines()[each(0..3)]) == [1, 2, 3]
  expect lines_kept("09:00 count BAG1 1\n09:00 count BAG1 2\n09:00 count BAG1 1") == [1, 2]
}

test "the same scan at another time or place is no copy" {
  expect lines_kept("08:00 seen P1 York\n08:00 seen P1 Hull\n08:01 seen P1 York") == [1, 2, 3]
}

test "the undated first lines of a second paste stay on the first day" {
  text = "08:00 pack P1 BAG1\n2027-01-08\n09:00 unpack P1 BAG1\n2027-01-09\n07:00 seen P1 York\n"
  expect lines_kept("{text}\n# Again\n{text}") == [1, 3, 5]
  expect lines_kept("{text}08:00 pack P1 BAG1") == [1, 3, 5, 6]
}

test "a scan with no place takes the latest one of its labels, as a guess" {
  text = """
    07:00 pack P1 BAG1
    08:00 seen VAN1 Leeds
    08:10 pack BAG1 VAN1
    09:00 seen VAN1 York
    09:30 unpack P1 BAG1
    """
  scans = History.of(scans_in(text)).scans
  expect scans.map(scan => scan.place else "?") == ["?", "Leeds", "Leeds", "York", "York"]
  expect scans.map(scan => scan.is_place_guessed) == [false, false, true, false, true]
}

test "a guess is the later of the two labels' places, or the only one" {
  start =
    each("08:00 seen P1 Leeds\n09:00 seen BAG1 York", "08:00 seen BAG1 York\n09:00 unpack P1 BAG2")
  expect History.of(scans_in("{start}\n10:00 pack P1 BAG1")).scans[2].place == "York"
}

test "a place is only guessed from the last sighting of one of the scan's labels" (
  steps: List<Step>,
) {
  kept = History.of(scans_from(steps)).scans
  for position, scan in kept {
    if scan.place is not none and not scan.is_place_guessed { continue }
    known = scan.labels().filter_map(item => model.last_seen(kept[..position], item))
    latest = known.sorted_by(it => it.position).last_where(it => it.scan.place is not none)
    expect scan.place == latest?.scan.place and scan.is_place_guessed == (latest is not none)
  }
}

test "a history is in order, and every pasted scan is in it" (steps: List<Step>) {
  pasted = scans_from(steps).reversed()
  kept = History.of(pasted).scans
  expect kept == kept.sorted_by(scan => scan.time)
  for scan in pasted {
    expect kept.any(
      other => (other.time, other.item, other.action) == (scan.time, scan.item, scan.action)
        and (scan.place is none or (other.place == scan.place and not other.is_place_guessed))
    )
  }
}

// There are few things and few times, so that drawn lines often tie and repeat.
const crowded_lines: List<Text> = [
  "09:00 pack P1 BAG1 York", "09:00 unpack P1 BAG1 York", "09:00 pack P1 BAG2 York",
  "09:00 unpack P1 BAG2", "09:00 empty BAG1 York", "09:00 pack P2 BAG1", "09:00 unpack P2 BAG1",
  "09:00 seen P1 Hull", "09:00 count BAG1 1", "09:00 empty BAG2", "08:00 pack P1 BAG1 Leeds",
  "08:00 pack P2 BAG1 Leeds", "2027-01-08", "2027-01-09", "",
]

fn crowded_text(picks: [u8]) -> Text {
  picks.map(pick => "{crowded_lines[pick % crowded_lines.size]}\n").join("")
}

// The outline, the clues and the list all come from the history.
test "any text gives the same history when it's pasted twice" (picks: List<u8>) {
  text = crowded_text(picks)
  expect History.of(scans_in(text + text)) == History.of(scans_in(text))
}

test "a second paste that runs on from the last line invents no place" {
  text = "08:00 pack P1 BAG1 Leeds\n09:00 seen BAG1 Hull"
  kept = History.of(scans_in(text.repeat(each(2, 3)))).scans
  expect kept.map(scan => scan.place) == [some("Leeds"), some("Hull")]
}

test "text with no last line break gives the same history when it's pasted twice" (
  picks: List<u8>,
) {
  text = Text(crowded_text(picks).trim())
  expect History.of(scans_in(text + text)) == History.of(scans_in(text))
}

// A minute in which P1, which starts in BAG1, is unpacked and packed by turns, and adds up.
fn busy_minute(bags: [u8]) -> List<Text> {
  var lines: List<Text> = ["09:00 unpack P1 BAG1 York"]
  for bag in bags {
    lines.extend(["09:00 pack P1 BAG{bag % 3} York", "09:00 unpack P1 BAG{bag % 3} York"])
  }

  lines
}

type Bags = List<u8> where it.size <= 5

test "exports that overlap anywhere invent no problem, and lose no bag" (
  bags: Bags,
  is_packed: Bool,
) {
  lines = busy_minute(bags) + if is_packed { ["09:00 pack P1 BAG1 York"] } else { [] }
  for end in 0..=lines.size {
    for start in 0..=end {
      text = "08:00 pack P1 BAG1 York\n{lines[..end].join("\n")}\n{lines[start..].join("\n")}"
      kept = History.of(scans_in(text)).scans
      expect mismatches(kept).is_empty()
      expect Ledger.after(kept).holder(named("P1")) == if is_packed { named("BAG1") } else { none }
    }
  }
}

// Whether a scan would take the item out of its holder without its being unpacked.
fn displaces(scan: Scan, item: Item, holder: Item) -> Bool {
  (scan.item == item and scan.action is :packed(other) and other != holder)
    or (scan.item == holder and scan.action == :counted(0))
}

test "nothing is repacked or missed just before it's unpacked" (picks: List<u8>) {
  kept = History.of(scans_in(crowded_text(picks))).scans
  for position, scan in kept {
    before = Ledger.after(kept[..position])
    for later in kept[position..].filter(other => other.time == scan.time) {
      if later.action is :unpacked(holder) and before.holder(later.item) == holder {
        expect not displaces(scan, later.item, holder)
      }
    }
  }
}

test "a scan only passes another of its time if it's an unpacking that has to" (picks: List<u8>) {
  kept = History.of(scans_in(crowded_text(picks))).scans
  for position, scan in kept {
    passed = kept[position..].filter(other => other.time == scan.time and other.line < scan.line)
    earliest = passed.min_by(other => other.line) else continue
    holder = Ledger.after(kept[..position]).holder(scan.item)
    expect holder is some(container)
      and scan.action == :unpacked(container)
      and displaces(earliest, scan.item, container)
    expect passed[0] == earliest
  }
}
