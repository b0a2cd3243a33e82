// Reads a single line, from left to right. misreadings.stet says when it's safer not to.
import time { Date, TimeOfDay }
import unicode
import ./items { Item, Kind, tidy_label }
import ./misreadings { Unreadable }
import ./scans { Action, Scan }
import ./vocabulary { Verb, has_digit, has_verb, is_linking, verb_named }

// What one line needs to know from the others.
pub data Reader { day: Date, kinds: Map<Text, Kind>, spellings: Map<Text, Text> = Map() }

// One of these may follow a time. Left in the line, it would pass for a label.
type TimeSuffix = am | pm | utc | gmt

// Commas, semicolons and tabs separate words as spaces do, so rows from a spreadsheet can be
// pasted.
pub fn split_words(line: Str) -> List<Text> {
  var plain = Text(line)
  for separator in [",", ";", "\"", "\u{feff}"] { plain = plain.replace(separator, " ") }
  if unicode.trim(plain).starts_with("#") { return [] }
  unicode.words(plain).map(word => Text(word))
}

pub fn leading_date(words: [Text]) -> Date? { Date.parse((try words.first()).first_bytes(10)) }

// A line such as "bag 7731 7732" gives a kind to labels that don't show theirs. One with a verb is
// a scan that lacks its time.
pub fn declared_kind(words: [Text]) -> Kind? {
  if has_verb(words) { return none }
  kind = try items.kind_named((try words.first()).lower_ascii())
  misreadings.refuse_note(words[1..])
  kind
}

// Returns none for a line that holds no scan, such as a comment or a date by itself.
pub fn Reader.read_line(edit self, line: Int, all_words: [Text]) -> Scan? {
  if declared_kind(all_words) is not none { return none }
  var words = all_words.list()
  if words.first() is some(first) and Date.parse(first) is some(day) {
    @day = day
    _ = words.remove(0)
  }

  if words.is_empty() { return none }
  when = @take_time(edit words)
  verb = @take_verb(edit words)
  misreadings.refuse_run_on(words)
  item = @take_item(edit words, "Say what was scanned.")
  action = @take_action(verb, item, edit words)
  misreadings.refuse_place_after_bare_kind(action.container() else item, words)
  misreadings.refuse_words_before_at(words)
  place = @read_place(words)
  if action == :seen and place is none {
    fail Unreadable { message: "Say where {item.name} was seen." }
  }

  if not scans.makes_sense(item, action) { fail Unreadable { message: explain(item, action) } }
  Scan { line, time: when, item, action, place }
}

fn needs_time() -> Unreadable {
  Unreadable { message: "Begin with a time, such as 08:15 or 2027-01-08 08:15." }
}

fn Reader.take_time(edit self, edit words: List<Text>) -> Moment {
  written = @read_time(words.remove(0))
  next = words.first() else return written
  suffix = TimeSuffix.from_name(next.lower_ascii()) else return written
  _ = words.remove(0)
  hour = time.time_of_day(written).hour
  match suffix {
    :am => if hour == 12 { written - 12h } else { written }
    :pm => if hour < 12 { written + 12h } else { written }
    :utc | :gmt => written
  }
}

// A time with no date belongs to the last date above it, and one with a zone is turned into UTC.
fn Reader.read_time(edit self, word: Str) -> Moment {
  (date, after_date) = word.cut('T')
  if after_date is not none { @day = Date.parse(date) else fail needs_time() }
  if time.parse(word) is some(exact) { return exact }
  clock = after_date else word
  padded = if clock.find(':') == 1 { "0{clock}" } else { Text(clock) }
  @day.at(TimeOfDay.parse(padded) else fail needs_time())
}

// The verb may come before or after the first label.
fn Reader.take_verb(self, edit words: List<Text>) -> Verb {
  for index in 0..min(2, words.size) {
    verb = verb_named(words[index].lower_ascii()) else continue
    if index == 1 {
      misreadings.refuse_zone(words[0], @item_labeled(words[0]).kind, words[1])
    }

    _ = words.remove(index)
    return verb
  }

  fail Unreadable { message: "Say what happened: pack, unpack, seen, count or empty." }
}

fn Reader.take_item(self, edit words: List<Text>, if_absent: Str) -> Item {
  if words.is_empty() or is_linking(words[0]) { fail Unreadable { message: if_absent } }
  word = words.remove(0)
  kind = items.kind_named(word.lower_ascii()) else return @item_labeled(word)
  after = words.first() else return @item_labeled(word)
  is_declared = @kinds.get(tidy_label(after)) == kind
  if not is_declared and not has_digit(after) { return @item_labeled(word) }

  // "truck TRUCK-7" and "truck 7" both mean TRUCK-7.
  next = @item_labeled(words.remove(0))
  if next.kind == kind { next } else { @item_labeled("{word}-{next.name}") }
}

fn Reader.item_labeled(self, label: Str) -> Item {
  name = tidy_label(label)
  Item { kind: @kinds.get(name) else items.kind_from_label(name), name }
}

fn Reader.take_action(self, verb: Verb, item: Item, edit words: List<Text>) -> Action {
  match verb {
    :see => :seen
    :empty => :counted(0)
    :count => :counted(take_count(edit words, item))
    :pack => :packed(@take_container(edit words, "Say what {item.name} was packed into."))
    :unpack => :unpacked(@take_container(edit words, "Say what {item.name} came out of."))
  }
}

fn Reader.take_container(self, edit words: List<Text>, if_absent: Str) -> Item {
  if words.first() is some(first) and is_linking(first) { _ = words.remove(0) }
  @take_item(edit words, if_absent)
}

fn take_count(edit words: List<Text>, item: Item) -> Size {
  if not words.is_empty()
      and words.remove(0).to_int() is some(number)
      and Size.of(number) is some(count) {
    return count
  }

  fail Unreadable { message: "Say how many things were in {item.name}." }
}

// "LEEDS HUB" and "Leeds Hub" are one place, which keeps the spelling that came first.
fn Reader.read_place(edit self, words: [Text]) -> Text? {
  start = if words.first() is some(first) and is_linking(first) { 1 } else { 0 }
  name = words[start..].join(" ")
  if name.is_empty() { return none }
  @spellings.get_or_insert(unicode.name_key(name), name)
}

fn explain(item: Item, action: Action) -> Text {
  container = action.container() else item
  if container.kind == :parcel {
    "{container.name} isn't known as a container. If it's one, add a line such as “bag {container.name}”."
  } else {
    "A {item.kind.name} doesn't go inside a {container.kind.name}."
  }
}
