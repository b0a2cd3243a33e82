// Helpers for the page's tests.
import json
import test_tabs { BrowserTab, css, open_blank_tab }
import ./rules/examples { with_line_breaks }
import ./rules/inquiry { Inquiry }

// Opens the page with these scans already saved.
pub fn open_with(log: Str, missing: List<Text> = []) -> BrowserTab {
  tab = open_blank_tab()
  save(tab, Inquiry { log, missing })
  tab.visit("/")
  tab
}

// The same for a case that's written with slashes, in which P1 alone is usually missing.
pub fn open_case(lines: Str, missing: List<Text> = ["P1"]) -> BrowserTab {
  open_with(with_line_breaks(lines), missing: missing)
}

// An open page takes this for another tab's change, unless it isn't heard.
pub fn save(tab: BrowserTab, inquiry: Inquiry, is_heard: Bool = true) {
  tab.store(:local, "inquiry", json.encode(inquiry), is_heard: is_heard)
}

pub fn saved_json(tab: BrowserTab) -> Text? { tab.stored(:local, "inquiry") }

pub fn saved(tab: BrowserTab) -> Inquiry {
  json.try_decode<Inquiry>(saved_json(tab) else "") else panic("no inquiry is saved")
}

pub fn save_scans(tab: BrowserTab, log: Str) {
  tab.click("Edit scans")
  tab.type("Scans", "")
  tab.paste("Scans", log)
  tab.click("Save")
}

pub fn row_of(label: Str) -> Text { css(".nesting [data-label='{label}']") }

// The outline's rows on one line, with a dot before each for every level that it's inside.
pub fn outline_of(tab: BrowserTab) -> Text {
  names = tab.texts(css(".nesting .spot, .nesting .entry .label"))
  names
    .map(name => {
      if tab.count(row_of(name)) == 0 { return name }
      level = tab.attribute(css("[role=treeitem]:has([data-label='{name}'])"), "aria-level")
      ".".repeat((level?.to_int() else panic("a row has no level")) - 1) + name
    })
    .join(" ")
}

// How the outline says that an item was last seen.
pub fn seen(tab: BrowserTab, label: Str) -> Text {
  tab.texts(css(".nesting [data-label='{label}'] .seen > *")).join(" ")
}

pub fn time_shown(tab: BrowserTab) -> Text { tab.texts(css(".now")).join("") }

pub fn clue_titles(tab: BrowserTab) -> List<Text> { tab.texts(css(".parting h4")) }

pub fn place_names(tab: BrowserTab) -> List<Text> { tab.texts(css(".places h4")) }

// The places in order, with their points. One that's been searched shows none.
pub fn list_of(tab: BrowserTab) -> Text {
  var places = List<Text>()
  for index, name in place_names(tab) {
    if tab.is_checked("Searched {name}") {
      places.push("{name} searched")
    } else {
      points = tab.name_of(css(".places > li:nth-child({index + 1}) .strength"))
      places.push("{name} {points.cut(' ').0}")
    }
  }

  places.join(", ")
}

pub const sample_list = "Derby cross-dock 17, Leeds hub 16, Bristol depot 15, Newcastle depot 9, Worcester yard 5, Exeter garage 4, Sheffield gate 2"

// Lists one parcel's places.
pub fn choose(tab: BrowserTab, label: Str) {
  tab.type("Places for", label)
  tab.press("enter")
}
