// Every reason to skip a line that could be read, but might well be read wrongly. Each function
// fails with what to tell the clerk. All go by how words look, so they can be wrong both ways.
import time { Date }
import ./items { Item, Kind }
import ./scans { Scan }
import ./vocabulary { has_digit, has_verb, is_at }

pub data Unreadable { message: Text }

// A note such as "Cage CAGE-3 damaged" would give its words a kind. It has both labels and plain
// words after the first.
pub fn refuse_note(labels: [Text]) {
  if labels.all(label => has_digit(label)) or not labels.any(label => has_digit(label)) { return }
  fail Unreadable {
    message: "If this is a note, begin it with #. If it gives labels a kind, put those with no digit on a line of their own.",
  }
}

// Before the verb, a zone such as CET or +01:00 would pass for a parcel's label. `kind` is what the
// word would be a label of.
pub fn refuse_zone(word: Str, kind: Kind, verb: Str) {
  is_signed = word.starts_with("+") or word.starts_with("-")
  if not is_signed and (has_digit(word) or kind != :parcel) { return }
  fail Unreadable {
    message: "“{word}” may be a time zone. Take it out, or if it's a label, put it after “{verb}”.",
  }
}

// Another scan, a date or a comment on the end of a line would pass for part of the place.
pub fn refuse_run_on(words: [Text]) {
  clock = words.find_where(word => has_clock(word)) else words.size
  if has_verb(words[clock..])
      or words.any(word => word.ends_with("#"))
      or (words.last() is some(last) and ends_in_date(last)) {
    fail Unreadable { message: "Something else runs on from this scan. Start it on a new line." }
  }
}

// In "into bag ABC Leeds", ABC may be the bag's label, or the first word of the place.
pub fn refuse_place_after_bare_kind(last_label: Item, place: [Text]) {
  word = last_label.name.lower_ascii()
  if items.kind_named(word) is none or place.is_empty() or place.any(it => is_at(it)) { return }
  fail Unreadable {
    message: "Put “at” before the place. If a label follows “{word}”, add a line such as “{word} ABC”.",
  }
}

// With a word too many, as in "seen P1 in BAG1 at York", the place would begin before "at".
pub fn refuse_words_before_at(place: [Text]) {
  if place.find_where(word => is_at(word)) is some(at) and at > 0 {
    extra = place[..at].join(" ")
    fail Unreadable {
      message: "“{extra}” can't be read. If it's part of the place, move it after “at”.",
    }
  }
}

// With no "at", as in "seen P1 in BAG1", a label would begin the place. This has to wait until the
// whole text's labels are known. Only those with a digit are looked for, since a cage may be named
// after the town that it's for.
pub fn refuse_label_as_place(scan: Scan, words: [Text], labels: Set<Text>) {
  first = items.tidy_label((scan.place else "").cut(' ').0)
  if labels.has(first) and has_digit(first) and not words.any(word => is_at(word)) {
    fail Unreadable {
      message: "{first} is a label. If the place begins with it, put “at” before it.",
    }
  }
}

fn has_clock(word: Str) -> Bool {
  (before, after) = word.cut(':')
  before.bytes.last()?.is_digit() == true and after?.bytes.first()?.is_digit() == true
}

// A label such as BAG-2027-01-08 has a date of its own.
fn ends_in_date(word: Str) -> Bool {
  start = word.size - "2027-01-08".size
  if start < 0 or word.bytes[..start].ends_with("-") { return false }
  word.bytes[start..].utf8() is some(ending) and Date.parse(ending) is not none
}
