import ./examples { Step, readable_scans_from, text_of, with_line_breaks }
import ./items { Item }

fn only_scan(text: Str) -> Scan {
  reading = read_scans(text)
  expect reading.problems == [] and reading.scans.size == 1
  reading.scans[0]
}

fn problem_with(text: Str) -> Text {
  reading = read_scans(text)
  expect reading.scans == [] and reading.problems.size == 1
  reading.problems[0].message
}

fn times_in(text: Str) -> List<Text> {
  read_scans(text).scans.map(scan => Text(time.format_ms(scan.time).first_bytes(19)))
}

test "a scan reads the same as a sentence, a CSV row or a spreadsheet's row" {
  text = each(
    "2027-01-08 08:15 pack P-1 into BAG-2 at Leeds Hub",
    "2027-01-08 8:15 p-1 Packed in bag-2 Leeds Hub",
    "\u{feff}2027-01-08T08:15:00,PACK,P-1,BAG-2,\"Leeds Hub\"\r\n",
    "2027-01-08T09:15:00+01:00\tload\tP-1\tBAG-2\tLeeds Hub",
  )
  scan = only_scan(text)
  expect scan.time == time.parse("2027-01-08T08:15:00Z")
  expect scan.item == Item { kind: :parcel, name: "P-1" } and scan.place == "Leeds Hub"
  expect scan.action == :packed(Item { kind: :bag, name: "BAG-2" })
}

test "each verb gives its action" {
  cage = Item { kind: :cage, name: "CAGE-1" }
  expect only_scan("08:00 unpack BAG-1 from CAGE-1").action == :unpacked(cage)
  expect only_scan("08:00 unpack BAG-1 from CAGE-1").place is none
  expect only_scan("08:00 seen CAGE-1 at York").action == :seen
  expect only_scan("08:00 count CAGE-1 4 at York").action == :counted(4)
  expect only_scan("08:00 empty CAGE-1").action == :counted(0)
}

test "a time takes the date above it, or else the first in the text" {
  text = "22:00 seen A X\n2027-01-08 23:00 seen A X\n23:30 seen A X\n2027-01-09\n00:10:05 seen A X"
  expect times_in(text)
    == ["2027-01-08T22:00:00", "2027-01-08T23:00:00", "2027-01-08T23:30:00", "2027-01-09T00:10:05"]
}

test "a time with a zone gives its date to the lines below" {
  expect times_in("2027-01-08\n2027-01-09T01:00:00Z seen A X\n02:00 seen A X")
    == ["2027-01-09T01:00:00", "2027-01-09T02:00:00"]
}

test "a time may say am or pm" {
  text =
    "12:10 AM seen A X\n8:00 am seen A X\n12:10 pm seen A X\n8:00 PM seen A X\n20:30 UTC seen A X"
  expect times_in(text).map(it => Text(it[11..16])) == ["00:10", "08:00", "12:10", "20:00", "20:30"]
  expect read_scans(text).scans.all(scan => scan.item.name == "A")
}

test "a label may be written after its kind" {
  scan = only_scan(
    each("08:00 pack parcel P1 into truck 7 at Leeds", "08:00 pack P1 truck TRUCK-7 Leeds")
  )
  expect scan.item.name == "P1" and scan.container()?.name == "TRUCK-7" and scan.place == "Leeds"
  expect only_scan("08:00 seen van at Leeds").item == Item { kind: :truck, name: "VAN" }
  expect problem_with("08:00 seen van Leeds").starts_with("Put “at” before the place.")
}

test "a label with no digit may come before the verb only if it's a container's" {
  expect only_scan("08:00 BAG-A seen York").item.name == "BAG-A"
  expect only_scan("cage HULL\n08:00 Hull seen York").item.name == "HULL"
  expect problem_with("08:00 ABC seen York").starts_with("“ABC” may be a time zone.")
  expect only_scan("08:00 seen ABC York").item.name == "ABC"
}

test "a label's kind can be declared anywhere in the text" {
  expect only_scan("08:00 pack 1 into 77\nsack 76, 77").container()?.kind == :bag
}

test "a place keeps its first spelling" {
  reading = read_scans("08:00 seen A Leeds Hub\n09:00 seen A LEEDS  hub")
  expect reading.scans.map(scan => scan.place) == [some("Leeds Hub"), some("Leeds Hub")]
}

test "a bad line is explained" {
  expect problem_with("time,event,item").starts_with("Begin with a time")
  expect problem_with("25:00 seen A X").starts_with("Begin with a time")
  expect problem_with("2027-02-30 08:00 seen A X").starts_with("Begin with a time")
  expect problem_with("bag 7 seen at York").starts_with("Begin with a time")
  expect problem_with("08:00 threw P-1").starts_with("Say what happened")
  expect problem_with("08:00 seen at York") == "Say what was scanned."
  expect problem_with("08:00 seen P-1") == "Say where P-1 was seen."
  expect problem_with("08:00 pack P-1 into") == "Say what P-1 was packed into."
  expect problem_with("08:00 count BAG-1 -1") == "Say how many things were in BAG-1."
  expect problem_with("08:00 pack P-1 into X9").starts_with("X9 isn't known as a container.")
  expect problem_with("08:00 empty P-1").starts_with("P-1 isn't known as a container.")
  expect problem_with("08:00 pack CAGE-1 into BAG-1") == "A cage doesn't go inside a bag."
  expect problem_with("08:00 pack BAG-1 into BAG-1") == "A bag doesn't go inside a bag."
}

test "a bad line doesn't stop the others, and lines keep their numbers" {
  reading = read_scans("# Friday\n\nnonsense\n08:00 seen A X")
  expect reading.problems.map(problem => problem.line) == [3]
  expect reading.scans.map(scan => scan.line) == [4]
}

test "a line that begins with a time is either a scan or a problem" (picks: List<u8>, rest: Text) {
  words = ["pack", "unpack", "count", "seen", "into", "at", "P-1", "BAG-1", "VAN1", "3", "é", "T"]
  line = picks.map(pick => words[pick % words.size]).join(" ")
  reading = read_scans("08:00 {line}")
  expect reading.scans.size + reading.problems.size == 1
  _ = read_scans(rest)
}

test "any scans read back as they were written" (steps: List<Step>) {
  written = readable_scans_from(steps)
  reading = read_scans(text_of(written))
  expect reading.problems == [] and reading.scans.size == written.size
  for index, scan in written {
    expect reading.scans[index] == Scan { ..scan, line: index + 1 }
  }
}

test "a line that another runs on from is skipped, and invents no place or label" {
  text = each(
    "08:00 seen BAG1 Hull09:00 pack P1 BAG1 Leeds",
    "08:00 pack P1 BAG109:00 seen BAG1 York",
    "08:00 seen BAG1 Hull2027-01-09",
    "08:00 seen BAG1 Hull# Saturday's export",
    "08:00 seen BAG1 Hull\r09:00 pack P1 BAG1 Leeds\r",
  )
  expect problem_with(text).starts_with("Something else runs on")
}

test "a double paste that runs on is still read once when a line break follows it" {
  text = "08:00 pack P1 BAG1 Leeds\n09:00 seen BAG1 Hull"
  expect read_scans("{text}{text}\n") == read_scans(text)
}

test "a word that isn't understood doesn't pass for a place or a label" {
  line = each(
    "09:00 seen P1 in BAG1 at York",
    "09:00 seen P1 in BAG1",
    "09:00 count BAG1 1 parcel at York",
    "09:00 pack P2 into bag A at York",
    "09:00 CET seen P1 York",
    "9:00 p.m. seen P1 York",
  )
  reading = read_scans("08:00 pack P1 BAG1 Leeds\n{line}")
  expect reading.scans.size == 1 and reading.problems.map(problem => problem.line) == [2]
}

test "a label with no digit may be written after its kind, once that's known" {
  scan = only_scan("bag A B\n08:00 pack P1 into bag A at Leeds")
  expect scan.container()?.name == "A" and scan.place == "Leeds"
}

// Whether all that's read names only the things and the places that were written.
fn invents_nothing(text: Str, written: [Scan]) -> Bool {
  read_scans(text).scans.all(scan => {
    (scan.place is none or written.any(it => it.place == scan.place))
      and scan.labels().all(label => written.any(it => it.reads(label)))
  })
}

test "a lost line break invents nothing, and is pointed out" (steps: List<Step>, more: Step) {
  (earlier, later) = (readable_scans_from(steps), readable_scans_from([more]))
  if earlier.is_empty() or later.is_empty() or text_of(earlier) == text_of(later) { return }
  gap = each("", " ", "\r")
  heading = each("", "2027-01-09\n", "# Saturday\n")
  export = if each(false, true) {
    text_of(later)
  } else {
    "9:00 {text_of(later).cut(' ').1 else ""}"
  }

  text = "{text_of(earlier).trim()}{gap}{heading}{export}"
  expect invents_nothing(text, earlier + later)
  expect read_scans(text).problems.map(problem => problem.line) == [earlier.size]
}

test "a word too many before a line's place invents nothing" (steps: List<Step>, more: Step) {
  written = readable_scans_from(steps + [more])
  last = written.last() else return
  if last.place is none { return }
  words = text_of([last]).words().list().map(word => Text(word))
  extra = each("CET", "parcels", last.item.name)
  for index in 1..words.size - 1 {
    line = (words[..index] + [Text(extra)] + words[index..]).join(" ")
    expect invents_nothing("{text_of(written)}{line}", written)

    // With no "at", nothing but a label can be told from the first word of a place.
    if words[index] != "at" or extra == last.item.name {
      expect invents_nothing("{text_of(written)}{line.replace(" at ", " ")}", written)
    }
  }
}

test "a label may have a date or a time in it, and a place may look like a label" {
  (line, label, place) = each(
    ("seen BAG-2027-01-08 York", "BAG-2027-01-08", "York"),
    ("AA:11:22 seen York", "AA:11:22", "York"),
    ("seen M1 at M1 services", "M1", "M1 services"),
    ("seen YORK York", "YORK", "York"),
    ("seen P1 at Dock #4 at Stoke on Trent", "P1", "Dock #4 at Stoke on Trent"),
  )
  scan = only_scan("08:00 {line}")
  expect scan.item.name == label and scan.place == place
}

test "a scan with no time doesn't change what kind its labels are" {
  reading = read_scans("Bag BAG1 loaded onto VAN1\n08:00 pack BAG1 VAN1")
  expect reading.problems.map(problem => problem.line) == [1]
  expect reading.scans.map(scan => scan.container()?.kind) == [some(Kind.truck)]
}

type FewPicks = List<u8> where it.size <= 5

test "a line that's skipped has no say in how the others are read" (picks: FewPicks) {
  words = ["pack", "seen", "into", "P1", "BAG1", "VAN1", "York"]
  rest = picks.map(pick => words[pick % words.size]).join(" ")
  others = "08:00 pack P1 BAG1 York\n09:00 pack BAG1 VAN1"
  reading = read_scans("{each("parcel", "bag", "van", "08:00", "")} {rest}\n{others}")
  if reading.problems.first()?.line == 1 { expect reading.scans == read_scans("\n{others}").scans }
}

test "any kind of space separates words" {
  space = each("\u{a0}", "\u{2003}", "\u{202f}", "\u{3000}")
  scan = only_scan("8:00 PM pack P1 BAG1 Leeds hub ".replace(" ", space))
  expect scan == only_scan("20:00 pack P1 BAG1 Leeds hub")
  expect problem_with("08:00 seen {space} York") == "Say where YORK was seen."
}

fn may_be_overnight(lines: Str) -> Bool {
  read_scans(with_line_breaks(lines)).day_doubt == :long_lull
}

test may_be_overnight {
  ""                                         => false
  "23:40 pack P1 BAG1 Leeds / 00:10 seen BAG1 York" => true
  "06:00 seen P1 Leeds / 18:00 seen P1 York" => false
  "06:00 seen P1 Leeds / 18:00:01 seen P1 York" => true
  "11:40 pm seen P1 Leeds / 12:10 am seen P1 York" => true
  "23:00 seen P1 Leeds / 01:00 seen P1 York / 12:00 seen P2 Hull" => false
  "23:00 seen P1 Leeds / 01:00 seen P1 York / 12:00 seen P2" => true
  "23:00 seen P1 Leeds / 01:00 CET seen P1 York / 23:30 seen P1 York" => false
  "# 2027-01-08 / 23:40 seen P1 Leeds / 00:10 seen P1 York" => true
  "23:40 seen P1 Leeds / 00:10 seen P1 York / 2027-01-08" => false
  "1970-01-01 / 23:40 seen P1 Leeds / 00:10 seen P1 York" => false
  "2027-01-08T23:40:00Z seen P1 Leeds / 00:10 seen P1 York" => false
}

type MinuteOfDay = Int where 0 <= it < 1440

test "undated times get a warning just if over 12 hours pass with no scan, and none is skipped" (
  minutes: List<MinuteOfDay>,
) {
  lines = minutes.map(it => "{it / 60}:{(it % 60).zero_pad(2)} seen P1 Leeds {it}")
  found = read_scans(lines.join("\n") + "\n# end")
  has_lull =
    minutes.any(from => minutes.filter(it => it > from).min() is some(next) and next - from > 720)
  expect found.day_doubt == if has_lull { DayDoubt.long_lull } else { none }
  expect found.scans.map(scan => scan.time) == minutes.map(it => undated.start_of_day() + 1m * it)
}

type Line = scan | dated_scan | stamped_scan | date | comment | nonsense | label_as_place
type FewLines = List<Line> where it.size <= 8

// Each line that has a date has a later one than the last.
fn Line.written(self, index: Int) -> Text {
  day = "2027-01-{10 + index}"
  match self {
    :scan => "08:00 seen P1 York"
    :dated_scan => "{day} 08:00 seen P1 York"
    :stamped_scan => "{day}T08:00:00Z seen P1 York"
    :date => day
    :comment => "# {day}"
    :nonsense => "08:00 threw P1"
    :label_as_place => "08:00 seen P1 P1"
  }
}

test "the first scan whose day the text doesn't give is named, with the day that it got" (
  lines: FewLines,
) {
  text = List.filled_by(lines.size, index => "{lines[index].written(index)}\n").join("")
  found = read_scans(text.repeat(each(1, 2)))
  dated = lines.find_where(line => line is :dated_scan | :stamped_scan | :date) else 0
  first: Scan? = if found.day_doubt is some(:undated_scan(scan)) { scan } else { none }
  expect first?.line == lines[..dated].find(:scan).map(index => index + 1)
  if first is some(scan) { expect time.date(scan.time).day == 10 + dated }
}

test "a note that begins with a kind and names a label changes no scan, and is pointed out" (
  steps: List<Step>,
  label: u8,
  picks: FewPicks,
) {
  words = ["damaged,", "left", "Derby", "without", "P1", "BAG1", "CAGE1"]
  kind = each("Parcel", "Bag", "cage", "TRUCK", "pallet")
  rest = picks.map(pick => words[pick % words.size]).join(" ")
  scans = "{text_of(readable_scans_from(steps))}# end\n"
  reading = read_scans("{scans}{kind} {examples.label_for(label).name} {rest} today")
  expect reading.scans == read_scans(scans).scans and reading.problems.size == 1
}

test "a zone after a scan's time is never a label, even on a line by itself" (step: Step) {
  written = readable_scans_from([step])
  (time, some(rest)) = text_of(written).cut(' ') else return
  zone = each("CET", "bst", "Z", "p.m.", "+01:00", "-0500", "+1")
  reading = read_scans("{time} {zone} {rest.replace(" at ", each(" at ", " "))}")
  expect reading.scans == [] and reading.problems.size == 1
}

test "a label with no digit, written after its kind, is never part of a place" (step: Step) {
  for scan in readable_scans_from([step]) {
    label = (scan.container() else scan.item).name
    kind = items.kind_from_label(label).name
    line = text_of([scan]).replace(label, "{kind} ABC").replace(" at ", each(" at ", " ", " in "))
    expect read_scans(line).scans == []
    declared = read_scans("{kind} ABC\n{line}")
    expect declared.problems == [] and declared.scans.map(it => it.place) == [scan.place]
  }
}
