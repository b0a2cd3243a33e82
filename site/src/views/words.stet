// How times, places and scans are put into words.
import time
import ../desk
import ../rules/scans { Scan }

live spans_days =
  desk.moments.first().map(it => time.date(it)) != desk.moments.last().map(it => time.date(it))

pub fn day(moment: Moment) -> Text {
  date = time.date(moment)
  "{date.day} {time.month_names[date.month - 1].first_bytes(3)}"
}

pub fn clock(moment: Moment) -> Text {
  at = time.time_of_day(moment)
  seconds = if at.second == 0 { "" } else { ":{at.second.zero_pad(2)}" }
  "{at.hour.zero_pad(2)}:{at.minute.zero_pad(2)}{seconds}"
}

// The date is left out when all the scans are on one day.
pub fn when(moment: Moment) -> Text {
  if @spans_days { "{day(moment)} {clock(moment)}" } else { clock(moment) }
}

pub fn place(scan: Scan) -> Text {
  name = scan.place else return "Place not recorded"
  if scan.is_place_guessed { "Probably {name}" } else { name }
}

// This ends a sentence, and is empty if the place isn't known.
pub fn at_place(scan: Scan) -> Text {
  name = scan.place else return ""
  if scan.is_place_guessed { ", probably at {name}" } else { " at {name}" }
}

pub fn event(scan: Scan) -> Text {
  name = scan.item.name
  match scan.action {
    :seen => "{name} scanned"
    :packed(container) => "{name} packed into {container.name}"
    :unpacked(container) => "{name} unpacked from {container.name}"
    :counted(0) => "{name} found empty"
    :counted(count) => "{name} counted with {count} inside"
  }
}
