// How times, places and scans are put into words.
import time
import ../desk
import ../rules/items { Item }
import ../rules/mismatches { Mismatch }
import ../rules/scans { Scan }
import ../rules/theories { Theory }

live spans_days =
  desk.moments.first().map(it => time.date(it)) != desk.moments.last().map(it => time.date(it))

pub fn day(moment: Moment) -> Text {
  date = time.date(moment)
  "{date.day} {time.month_names[date.month - 1].first_bytes(3)}"
}

pub fn clock(moment: Moment) -> Text {
  at = time.time_of_day(moment)
  seconds = if at.second == 0 { "" } else { ":{at.second.zero_pad(2)}" }
  "{at.hour.zero_pad(2)}:{at.minute.zero_pad(2)}{seconds}"
}

// The date is left out when all the scans are on one day.
pub fn when(moment: Moment) -> Text {
  if @spans_days { "{day(moment)} {clock(moment)}" } else { clock(moment) }
}

pub fn place(scan: Scan) -> Text {
  name = scan.place else return "Place not recorded"
  if scan.is_place_guessed { "Probably {name}" } else { name }
}

// This ends a sentence, and is empty if the place isn't known.
pub fn at_place(scan: Scan) -> Text {
  name = scan.place else return ""
  if scan.is_place_guessed { ", probably at {name}" } else { " at {name}" }
}

pub fn event(scan: Scan) -> Text {
  name = scan.item.name
  match scan.action {
    :seen => "{name} scanned"
    :packed(container) => "{name} packed into {container.name}"
    :unpacked(container) => "{name} unpacked from {container.name}"
    :supposed(container) => "{name} supposed to be in {container.name}"
    :counted(0) => "{name} found empty"
    :counted(count) => "{name} counted with {count} inside"
  }
}

pub fn title(theory: Theory) -> Text { "{theory.item.name} in {theory.container.name}" }

// Gives "A", "A and B" or "A, B and C", and cuts a long list short.
pub fn names(things: [Item]) -> Text {
  all = things.map(item => item.name)
  if all.size <= 1 { return all.join("") }
  if all.size > 5 { return "{all[..4].join(", ")} and {all.size - 4} more" }
  "{all[..all.size - 1].join(", ")} and {all[all.size - 1]}"
}

// Says what was expected in place of a scan that doesn't add up.
pub fn expectation(mismatch: Mismatch) -> Text {
  match mismatch {
    :wrong_container(some(holder)) => "it should have been in {holder.name}"
    :wrong_container(none) => "it shouldn't have been in anything"
    :elsewhere(holder, there) => "it should have been in {holder.name}, last seen at {there}"
    :miscount(0, _) => "it should have been empty"
    :miscount(recorded, _) => "it should have held {recorded}"
  }
}
