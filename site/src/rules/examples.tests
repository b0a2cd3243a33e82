// Helpers for the tests of the rules.
import random
import ./clue_leads
import ./history { History }
import ./items { Item, Kind }
import ./leads { Lead }
import ./ledger { Ledger }
import ./losses { Losses }
import ./mismatches { mismatches }
import ./partings { Clue }
import ./reading
import ./scans { Action, Scan }
import ./search { Place }

pub fn named(name: Str) -> Item { Item { kind: items.kind_from_label(name), name } }

pub fn all_named(names: [Text]) -> List<Item> { names.map(name => named(name)) }

// A test may write several lines as one, with " / " between them.
pub fn with_line_breaks(lines: Str) -> Text { lines.replace(" / ", "\n") }

pub fn scans_in(lines: Str) -> List<Scan> {
  found = reading.read_scans(with_line_breaks(lines))
  expect found.problems == []
  found.scans
}

pub fn losses_in(log: [Scan], missing: [Item]) -> Losses {
  Losses.of(Ledger.after(log), mismatches(log), missing)
}

// This many parcels are missing. No scan mentions them, so they overdraw no count.
pub fn unscanned_losses(count: Size) -> Losses {
  losses_in([], List.filled_by(count, index => named("X{index}")))
}

pub fn clues_in(log: [Scan], missing: [Item]) -> List<Clue> { losses_in(log, missing).clues }

// All the leads that the clues give, and not just the strongest.
pub fn leads_in(log: [Scan], missing: List<Item> = [named("P1")]) -> List<Lead> {
  ledger = Ledger.after(log)
  clues_in(log, missing).flat_map(clue => clue_leads.from_clue(ledger, clue))
}

pub fn places_and_whys(found: [Lead]) -> List<Text> {
  found.map(lead => "{lead.place()} {lead.reason.why.name}")
}

// The list of places, when P1 alone is missing.
pub fn places_in(log: [Scan]) -> List<Place> { search.places_to_search(leads_in(log), []) }

// There are few labels and places, so that generated scans often run into each other.
pub const labels: List<Text> = ["P1", "P2", "P3", "BAG1", "BAG2", "CAGE1", "CAGE2", "VAN1", "VAN2"]
const places: List<Text?> = ["Leeds", "York", "Hull", none]

pub data Step { verb: u8, item: u8, other: u8, place: u8 }

pub fn label_for(pick: u8) -> Item { named(labels[pick % labels.size]) }

// Makes a scan of each step, two to a minute. A step that makes no sense becomes a location scan.
pub fn scans_from(steps: [Step]) -> List<Scan> {
  var made = List<Scan>()
  for index, step in steps {
    (first, second) = (label_for(step.item), label_for(step.other))
    (item, other) = if second.fits_in(first) { (second, first) } else { (first, second) }
    wanted: Action = match step.verb % 6 {
      0 | 1 | 2 => :packed(other)
      3 => :unpacked(other)
      4 => :counted(step.other % 2)
      else => :seen
    }

    made.push(Scan {
      line: index + 1,
      time: reading.undated.start_of_day() + 1m * (index / 2),
      item,
      action: if scans.makes_sense(item, wanted) { wanted } else { :seen },
      place: places[step.place % places.size],
    })
  }

  made
}

// Writes scans as a clerk would paste them.
pub fn text_of(log: [Scan]) -> Text { log.map(scan => "{line_for(scan)}\n").join("") }

fn line_for(scan: Scan) -> Text {
  event = match scan.action {
    :seen => "seen {scan.item.name}"
    :packed(container) => "pack {scan.item.name} into {container.name}"
    :unpacked(container) => "unpack {scan.item.name} from {container.name}"
    :counted(count) => "count {scan.item.name} {count}"
    :supposed(_) => panic("a theory is never pasted")
  }

  if scan.place is some(place) { "{scan.time} {event} at {place}" } else { "{scan.time} {event}" }
}

// The steps' scans, less any location scan with no place, which the page would refuse.
pub fn readable_scans_from(steps: [Step]) -> List<Scan> {
  scans_from(steps).filter(scan => scan.action != :seen or scan.place is not none)
}

pub const crowd: List<Text> = [
  "P1", "P2", "P3", "P4", "P5", "P6", "BAG1", "BAG2", "BAG3", "CAGE1", "CAGE2", "VAN1", "VAN2",
]

// Draws a day that starts with packing at Leeds, and then has many counts that are one or two out.
pub fn counting_day(seed: Int) -> History {
  var rng = random.new(u64(seed)), ledger = Ledger(), time = reading.undated.start_of_day()
  things = all_named(crowd)
  containers = things.filter(it => it.kind != :parcel)
  for line in 0..things.size + 4 + seed % 16 {
    is_packing = line < things.size
    item = things[if is_packing { line } else { rng.below(things.size) }]
    larger = containers.filter(it => item.fits_in(it))
    other: Item? = if larger.is_empty() {
      none
    } else {
      larger[rng.below(1 + rng.below(larger.size))]
    }

    counted = containers[rng.below(containers.size)]
    count = ledger.contents(counted).size + [-1, -1, 0, 1, 1, 1, 2][rng.below(7)]
    (thing, action): (Item, Action) = match rng.below(if is_packing { 1 } else { 12 }) {
      0 if other is some(container) => (item, :packed(container))
      1 if other is some(container) => (item, :unpacked(container))
      2 | 3 if ledger.holder(item) is some(container) => (item, :unpacked(container))
      4 => (counted, :counted(0))
      5..=9 => (counted, :counted(max(0, count)))
      else => (item, :seen)
    }

    time += 1m * rng.below(2)
    place = places[if is_packing and rng.below(8) > 0 { 0 } else { rng.below(places.size) }]
    ledger.add(Scan { line: line + 1, time, item: thing, action, place })
  }

  History.of(ledger.scans)
}
