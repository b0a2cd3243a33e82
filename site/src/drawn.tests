// Pastes drawn histories into the page itself, and holds what it shows to README.md's rules. A page
// is slow to load, so each test draws its histories from a seed and shows them all in one tab.
import random
import test_tabs { BrowserTab, css }
import ./helpers { open_with, place_names, save }
import ./rules/examples { Step, named, readable_scans_from, scans_in, text_of }
import ./rules/history { History }
import ./rules/inquiry { Inquiry }
import ./rules/ledger { Ledger }
import ./rules/model
import ./rules/scans { Scan }
import ./rules/trails { trail }

with test_tabs

const parcels: List<Text> = ["P1", "P2", "P3"]

const start = """
  1969-12-31
  08:00 pack P1 BAG1 Leeds
  08:00 pack P2 BAG1
  08:10 pack BAG1 CAGE1
  08:20 pack CAGE1 VAN1
  09:00 seen VAN1 York

  """

// In each, P1 is put three containers deep, and then up to 12 drawn scans follow.
fn drawn_logs(count: Size) -> List<Text> {
  var rng = random.new(1), logs = List<Text>()
  for index in 0..count {
    var steps = List<Step>()
    for _ in 0..=index % 12 {
      picks = List.filled_by(4, _ => u8(rng.below(256)))
      steps.push(Step { verb: picks[0], item: picks[1], other: picks[2], place: picks[3] })
    }

    logs.push(start + text_of(readable_scans_from(steps)))
  }

  logs
}

fn show(tab: BrowserTab, log: Str, missing: List<Text>) {
  save(tab, Inquiry { log, missing })
  expect tab.count(css(".skipped")) == 0
}

test "the page lists first the place where something strayed, or a scan that overtook it" {
  set_time_limit(120s)
  tab = open_with(start)
  var strays = 0
  for log in drawn_logs(120) {
    show(tab, log, ["P1"])
    places = place_names(tab)
    scans = History.of(scans_in(log)).scans
    if model.innermost_astray(scans, named("P1")) is some(astray) {
      strays += 1
      later = model.overtaking(scans, named("P1"), astray)
      why = if later is none { "strayed" } else { "scanned_since" }
      expect places[0] == (later else astray).place
      expect tab.count(css(".places > li:first-child li")) == 1
      expect tab.count(css(".places > li:first-child [data-why={why}]")) == 1
    } else {
      expect not places.is_empty() and tab.count(css("[data-why=strayed]")) == 0
    }
  }

  expect 30 <= strays <= 90
}

// Each row's label, level and mark.
fn rows_of(tab: BrowserTab) -> List<Text> {
  var rows = List<Text>()
  for level in 2..=5 {
    row = ".nesting [aria-level='{level}'] .entry"
    marks = tab.texts(css("{row} .tag"))
    for index, label in tab.texts(css("{row} .label")) {
      rows.push("{label} {level - 2} {marks[index]}")
    }
  }

  rows.sorted()
}

fn expected_rows(log: [Scan]) -> List<Text> {
  ledger = Ledger.after(log)
  rows = Set.of(log.flat_map(scan => scan.labels())).keys().map(item => {
    sighting = model.last_seen(log, item) else panic("it has been scanned")
    mark = if sighting.evidence is :assumed(via) { "Assumed from {via.name}" } else { "Scanned" }
    "{item.name} {ledger.containers_around(item).size} {mark}"
  })

  rows.sorted()
}

test "at every moment the outline has each thing once, and marks what's only assumed" {
  set_time_limit(120s)
  tab = open_with(start)
  for log in drawn_logs(24) {
    // With every parcel missing, no bag hides one.
    show(tab, log, parcels)
    record = History.of(scans_in(log))
    for step, moment in record.moments() {
      tab.type("Moment", "{step}")
      expect rows_of(tab) == expected_rows(record.scans.filter(scan => scan.time <= moment))
    }
  }
}

fn findings_for(tab: BrowserTab, log: Str) -> List<Text> {
  show(tab, log, parcels)
  tab.texts(css(".nesting, .clues, .places"))
}

test "the page has the same outline, clues and list when all the scans are pasted twice" {
  set_time_limit(120s)
  tab = open_with(start)
  for log in drawn_logs(48) {
    twice = findings_for(tab, log + log)
    expect twice.size == 3 and twice == findings_for(tab, log)
  }
}

test "a trail casts doubt on its last sighting just when an empty scan has disproved it" {
  set_time_limit(120s)
  tab = open_with(start, missing: ["P1"])
  tab.click(css(".lane button"))
  var doubts = 0
  for index, drawn in drawn_logs(36) {
    log = "{drawn}1970-01-02 09:00 empty {["BAG1", "CAGE1", "VAN1"][index % 3]}"
    show(tab, log, ["P1"])
    scans = History.of(scans_in(log)).scans
    is_disproved = model.last_seen(scans, named("P1")) != trail(scans, named("P1")).last()
    expect tab.count(css(".trail .doubt")) == if is_disproved { 1 } else { 0 }
    if is_disproved { doubts += 1 }
  }

  expect 6 <= doubts <= 30
}
