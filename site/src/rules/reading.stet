// Reads pasted text into scans. A line that can't be read is reported, and never guessed at.
import time { Date, TimeOfDay }
import unicode
import ./items { Item, Kind }
import ./scans { Action, Scan }

pub data Problem { line: Int, message: Text }

pub data Reading {
  scans: List<Scan> = [],
  problems: List<Problem> = [],
  // The text has no date, and its times look as if they run past midnight.
  may_be_overnight: Bool = false,
  // The text has a date, but this scan has none on it or above it, and was given the first.
  first_undated: Scan? = none,
  // The labels that a line such as "bag 7731" makes containers.
  declared_containers: List<Text> = [],
}

type Unreadable { message: Text }
type Verb = pack | unpack | see | count | empty

// The day that scans get if the text has no date at all.
pub const undated = Date { year: 1970, month: 1, day: 1 }

// Undated scans that are next in order of time, and further apart than this, get a warning.
const longest_lull = 12h

const linking_words: List<Text> = ["in", "into", "on", "onto", "to", "from", "off", "at"]

table verb_named(word: Str) -> Verb? {
  "pack" or "packed" or "load" or "loaded" => :pack
  "unpack" or "unpacked" or "unload" or "unloaded" => :unpack
  "seen" or "scan" or "scanned" or "location" or "arrived" => :see
  "count" or "counted"                     => :count
  "empty" or "emptied"                     => :empty
  else                                     => none
}

// What one line needs to know from the others.
type Reader { day: Date, kinds: Map<Text, Kind>, spellings: Map<Text, Text> = Map() }

pub fn read_scans(text: Str) -> Reading {
  lines = without_run_on_copies(text).lines().map(split_words)
  first_date = lines.filter_map(words => leading_date(words)).first()
  first_day = first_date else undated
  var reader = Reader { day: first_day, kinds: declared_kinds(lines) }, reading = Reading {}
  restarts = copy_starts(lines)
  for index, words in lines {
    if restarts.has(index) { reader.day = first_day }
    line = index + 1
    scan = reader.read_line(line, words) catch problem {
      reading.problems.push(Problem { line, message: problem.message })
      continue
    }

    if scan is some(found) { reading.scans.push(found) }
  }

  reading.skip_labels_as_places(lines)
  reading.declared_containers = reader.kinds.keys().filter(label => reader.kinds[label] != :parcel)
  reading.may_be_overnight = first_date is none and has_long_lull(reading.scans)
  if lines.find_where(words => leading_date(words) is not none) is some(index) {
    reading.first_undated = reading.scans.first_where(scan => scan.line <= index)
  }

  reading
}

fn has_long_lull(found: [Scan]) -> Bool {
  times = found.map(scan => scan.time).sorted()
  for index in 1..times.size {
    if times[index] - times[index - 1] > longest_lull { return true }
  }

  false
}

// With a word too many, as in "08:00 seen P1 in BAG1", a label ends up at the start of the place.
// Only labels with a digit are looked for, since a cage may be named after the town that it's for.
fn Reading.skip_labels_as_places(edit self, lines: [List<Text>]) {
  labels = Set.of(@scans.flat_map(scan => scan.labels()).map(item => item.name))
  for scan in replace(edit @scans, []) {
    first = tidy_label((scan.place else "").cut(' ').0)
    if labels.has(first)
        and has_digit(first)
        and not lines[scan.line - 1].any(word => is_at(word)) {
      message = "{first} is a label. If the place begins with it, put “at” before it."
      @problems.push(Problem { line: scan.line, message })
    } else {
      @scans.push(scan)
    }
  }

  @problems.sort_by(problem => problem.line)
}

// If text with no last line break is pasted again, the copy's first line runs on from the last
// line, where it would pass for part of a place. So just the first paste is read.
fn without_run_on_copies(text: Str) -> Str {
  bytes = unicode.split_suffix_where(text, it => it is '\n' | '\r').0.bytes
  for length in 1..=bytes.size / 2 {
    if bytes.size % length == 0 and bytes[length..] == bytes[..bytes.size - length] {
      return text.first_bytes(length)
    }
  }

  text
}

// If the whole text is there several times over, this says where each copy begins. Its undated
// first lines would otherwise fall on the last day of the copy before, and pass for new scans.
fn copy_starts(lines: [List<Text>]) -> Set<Int> {
  var indexes = List<Int>()
  for index, words in lines {
    if not words.is_empty() { indexes.push(index) }
  }

  written = indexes.map(index => lines[index])
  for length in 1..=written.size / 2 {
    if written.size % length == 0 and written[length..] == written[..written.size - length] {
      return Set.of(indexes.chunks(length).map(chunk => chunk[0]))
    }
  }

  Set()
}

// Labels are compared without regard to case.
pub fn tidy_label(label: Str) -> Text { unicode.trim(label).upper_ascii() }

// Commas, semicolons and tabs separate words as spaces do, so rows from a spreadsheet can be
// pasted.
fn split_words(line: Str) -> List<Text> {
  var plain = Text(line)
  for separator in [",", ";", "\"", "\u{feff}"] { plain = plain.replace(separator, " ") }
  if unicode.trim(plain).starts_with("#") { return [] }
  unicode.words(plain).map(word => Text(word))
}

fn leading_date(words: [Text]) -> Date? { Date.parse((try words.first()).first_bytes(10)) }

// A line such as "bag 7731 7732" gives a kind to labels that don't show theirs. One with a verb is
// a scan that lacks its time.
fn declared_kind(words: [Text]) -> Kind? {
  if has_verb(words) { return none }
  items.kind_named((try words.first()).lower_ascii())
}

// A note such as "Cage CAGE-3 damaged" has both labels and plain words.
fn is_note(labels: [Text]) -> Bool {
  labels.any(label => has_digit(label)) and labels.any(label => not has_digit(label))
}

fn has_verb(words: [Text]) -> Bool {
  words.any(word => verb_named(word.lower_ascii()) is not none)
}

fn declared_kinds(lines: [List<Text>]) -> Map<Text, Kind> {
  var kinds = Map<Text, Kind>()
  for words in lines {
    kind = declared_kind(words) else continue
    if is_note(words[1..]) { continue }
    for label in words[1..] { kinds[tidy_label(label)] = kind }
  }

  kinds
}

// Returns none for a line that holds no scan, such as a comment or a date by itself.
fn Reader.read_line(edit self, line: Int, all_words: [Text]) -> Scan? {
  var words = all_words.list()
  if declared_kind(words) is not none {
    if not is_note(words[1..]) { return none }
    fail Unreadable {
      message: "If this is a note, begin it with #. If it gives labels a kind, put those with no digit on a line of their own.",
    }
  }

  if words.first() is some(first) and Date.parse(first) is some(day) {
    @day = day
    _ = words.remove(0)
  }

  if words.is_empty() { return none }
  written = @read_time(words.remove(0))
  when = written + take_half_day(edit words, written)
  verb = @take_verb(edit words)
  if runs_on(words) {
    fail Unreadable { message: "Something else runs on from this scan. Start it on a new line." }
  }

  item = @take_item(edit words, "Say what was scanned.")
  action = @take_action(verb, item, edit words)
  refuse_place_after_bare_kind(item, action, words)
  place = @read_place(words)
  if action == :seen and place is none {
    fail Unreadable { message: "Say where {item.name} was seen." }
  }

  if not scans.makes_sense(item, action) { fail Unreadable { message: explain(item, action) } }
  Scan { line, time: when, item, action, place }
}

fn needs_time() -> Unreadable {
  Unreadable { message: "Begin with a time, such as 08:15 or 2027-01-08 08:15." }
}

// A time with no date belongs to the last date above it, and one with a zone is turned into UTC.
fn Reader.read_time(edit self, word: Str) -> Moment {
  (date, after_date) = word.cut('T')
  if after_date is not none { @day = Date.parse(date) else fail needs_time() }
  if time.parse(word) is some(exact) { return exact }
  clock = after_date else word
  padded = if clock.find(':') == 1 { "0{clock}" } else { Text(clock) }
  @day.at(TimeOfDay.parse(padded) else fail needs_time())
}

// How far an "am" or a "pm" moves the time before it. Left in the line, it would pass for a label.
fn take_half_day(edit words: List<Text>, written: Moment) -> Duration {
  suffix = words.first()?.lower_ascii() else return 0s
  if suffix is not "am" | "pm" | "utc" | "gmt" { return 0s }
  _ = words.remove(0)
  hour = time.time_of_day(written).hour
  if suffix == "pm" and hour < 12 { return 12h }
  if suffix == "am" and hour == 12 { -12h } else { 0s }
}

// The verb may come before or after the first label.
fn Reader.take_verb(self, edit words: List<Text>) -> Verb {
  for index in 0..min(2, words.size) {
    verb = verb_named(words[index].lower_ascii()) else continue
    if index == 1 and not @may_precede_verb(words[0]) {
      fail Unreadable {
        message: "“{words[0]}” may be a time zone. Take it out, or if it's a label, put it after “{words[1]}”.",
      }
    }

    _ = words.remove(index)
    return verb
  }

  fail Unreadable { message: "Say what happened: pack, unpack, seen, count or empty." }
}

// A zone such as CET or +01:00 would pass for a parcel's label there.
fn Reader.may_precede_verb(self, word: Str) -> Bool {
  if word.starts_with("+") or word.starts_with("-") { return false }
  has_digit(word) or @item_labeled(word).kind != :parcel
}

// Whether the rest of a line has another scan, a date or a comment on the end of it.
fn runs_on(words: [Text]) -> Bool {
  clock = words.find_where(word => has_clock(word)) else words.size
  has_verb(words[clock..])
    or words.any(word => word.ends_with("#"))
    or (words.last() is some(last) and ends_in_date(last))
}

fn has_clock(word: Str) -> Bool {
  (before, after) = word.cut(':')
  before.bytes.last()?.is_digit() == true and after?.bytes.first()?.is_digit() == true
}

// A label such as BAG-2027-01-08 has a date of its own.
fn ends_in_date(word: Str) -> Bool {
  start = word.size - "2027-01-08".size
  if start < 0 or word.bytes[..start].ends_with("-") { return false }
  word.bytes[start..].utf8() is some(ending) and Date.parse(ending) is not none
}

fn has_digit(word: Str) -> Bool { word.bytes.any(byte => byte.is_digit()) }

fn is_at(word: Str) -> Bool { word.lower_ascii() == "at" }

fn is_linking(word: Str) -> Bool { linking_words.has(word.lower_ascii()) }

fn Reader.take_item(self, edit words: List<Text>, if_absent: Str) -> Item {
  if words.is_empty() or is_linking(words[0]) { fail Unreadable { message: if_absent } }
  word = words.remove(0)
  kind = items.kind_named(word.lower_ascii()) else return @item_labeled(word)
  after = words.first() else return @item_labeled(word)
  is_declared = @kinds.get(tidy_label(after)) == kind
  if not is_declared and not has_digit(after) { return @item_labeled(word) }

  // "truck TRUCK-7" and "truck 7" both mean TRUCK-7.
  next = @item_labeled(words.remove(0))
  if next.kind == kind { next } else { @item_labeled("{word}-{next.name}") }
}

fn Reader.item_labeled(self, label: Str) -> Item {
  name = tidy_label(label)
  Item { kind: @kinds.get(name) else items.kind_from_label(name), name }
}

fn Reader.take_action(self, verb: Verb, item: Item, edit words: List<Text>) -> Action {
  match verb {
    :see => :seen
    :empty => :counted(0)
    :count => :counted(take_count(edit words, item))
    :pack => :packed(@take_container(edit words, "Say what {item.name} was packed into."))
    :unpack => :unpacked(@take_container(edit words, "Say what {item.name} came out of."))
  }
}

fn Reader.take_container(self, edit words: List<Text>, if_absent: Str) -> Item {
  if words.first() is some(first) and is_linking(first) { _ = words.remove(0) }
  @take_item(edit words, if_absent)
}

fn take_count(edit words: List<Text>, item: Item) -> Size {
  if not words.is_empty()
      and words.remove(0).to_int() is some(number)
      and Size.of(number) is some(count) {
    return count
  }

  fail Unreadable { message: "Say how many things were in {item.name}." }
}

// In "into bag ABC Leeds", ABC may be the bag's label, or the first word of the place.
fn refuse_place_after_bare_kind(item: Item, action: Action, rest: [Text]) {
  word = last_named(item, action).name.lower_ascii()
  if items.kind_named(word) is none or rest.is_empty() or rest.any(it => is_at(it)) { return }
  fail Unreadable {
    message: "Put “at” before the place. If a label follows “{word}”, add a line such as “{word} ABC”.",
  }
}

// "LEEDS HUB" and "Leeds Hub" are one place, which keeps the spelling that came first.
fn Reader.read_place(edit self, words: [Text]) -> Text? {
  if words.find_where(word => is_at(word)) is some(at) and at > 0 {
    extra = words[..at].join(" ")
    fail Unreadable {
      message: "“{extra}” can't be read. If it's part of the place, move it after “at”.",
    }
  }

  start = if words.first() is some(first) and is_linking(first) { 1 } else { 0 }
  name = words[start..].join(" ")
  if name.is_empty() { return none }
  @spellings.get_or_insert(unicode.name_key(name), name)
}

fn last_named(item: Item, action: Action) -> Item {
  match action {
    :packed(container) | :unpacked(container) => container
    else => item
  }
}

fn explain(item: Item, action: Action) -> Text {
  container = last_named(item, action)
  if container.kind == :parcel {
    "{container.name} isn't known as a container. If it's one, add a line such as “bag {container.name}”."
  } else {
    "A {item.kind.name} doesn't go inside a {container.kind.name}."
  }
}
