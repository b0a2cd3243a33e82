import test_tabs { BrowserTab, css, open_tab }
import ../helpers { clue_titles, open_with, place_names, row_of }

with test_tabs

fn strength(tab: BrowserTab, rank: Int) -> Text {
  tab.name_of(css(".places > li:nth-child({rank}) .strength"))
}

test "the sample's places are in the order worked out by hand" {
  tab = open_tab("/")
  expect place_names(tab) == [
    "Derby cross-dock", "Leeds hub", "Bristol depot", "Newcastle depot", "Worcester yard",
    "Exeter garage", "Sheffield gate",
  ]

  // Derby has 3 × 5 + 2 × 1, Leeds has 2 × 5 + 3 × 2, and Bristol has 5 × 3. Newcastle has a
  // suggestion.
  expect List.filled_by(7, index => strength(tab, index + 1))
    == ["17 points", "16 points", "15 points", "9 points", "5 points", "4 points", "2 points"]
  expect tab.attribute(css(".places > li:nth-child(5) i"), "style") == "width: 29%;"
  expect tab.texts(css(".places > li:first-child li")) == [
    "P-105, P-106 and P-107: BAG-12 last known to be in CAGE-3 here, at 09:58.",
    "P-103 and P-120: assumed to have passed through at 09:30.",
  ]
}

test "a supported theory goes to the top, and a contradicted one adds nothing" {
  tab = open_tab("/")
  tab.resize(1440, 1100)
  before = place_names(tab)
  tab.click(css(".parting button", text: "06:12"))
  tab.drag(row_of("P-103"), row_of("BAG-13"))
  expect place_names(tab) == before
  tab.drag(row_of("P-103"), row_of("BAG-14"))
  expect place_names(tab) == ["Newcastle depot"] + before.filter(it => it != "Newcastle depot")
  expect tab.is_visible("P-103: look in BAG-14, on a theory that later scans support.")
  tab.click("Discard P-103 in BAG-14")
  expect place_names(tab) == before
}

const log = "08:00 pack P1 VAN1 Leeds\n09:00 seen VAN1 York\n09:10 empty VAN1"

test "a place that's been searched drops to the end, and stays there after a reload" {
  tab = open_with(log, missing: ["P1"])
  expect place_names(tab) == ["Leeds", "York"]
  tab.click("Searched Leeds")
  tab.reload()
  expect place_names(tab) == ["York", "Leeds"]
  tab.click("Searched Leeds")
  expect place_names(tab) == ["Leeds", "York"]
}

test "the list can be copied for whoever does the searching" {
  tab = open_with(log, missing: ["P1"])
  tab.click("Copy the list")
  expect tab.copied() == """
    Places to search

    1. Leeds
       P1: last known to be in VAN1 here, at 08:00.

    2. York
       P1: didn't turn up in VAN1 at 09:10. The place is a guess.

    """
}

test "with nothing missing there's nowhere to search" {
  tab = open_with(log)
  expect place_names(tab) == [] and tab.is_disabled("Copy the list")
}

test "a real scan that's later than the lost container's is given as the reason" {
  (label, reason) = each(("P1", ""), ("BAG1", "look in BAG1, "))
  start = "07:00 pack P1 BAG1 Leeds\n07:10 pack BAG1 CAGE1\n07:20 pack CAGE1 VAN1\n"
  later = "09:00 seen VAN1 York\n09:05 seen {label} York\n10:00 empty VAN1 Hull"
  tab = open_with(start + later, missing: ["P1"])
  expect place_names(tab)[..2] == ["York", "Hull"]
  expect tab.texts(css(".place li"))[0]
    == "P1: {reason}really scanned here at 09:05, later than CAGE1."
}

const counted_short = """
  06:00 pack P1 BAG1 Leeds
  06:00 pack P2 BAG1 Leeds
  08:00 count BAG1 1 York
  10:00 seen BAG1 Hull
  """

test "a bag's last place is listed too, if its short count has another explanation" {
  tab = open_with("{counted_short}\n09:00 pack P2 BAG2 Leeds", missing: ["P1"])
  expect place_names(tab) == ["Leeds", "Hull", "York"]
  expect tab.texts(css(".parting h4, .parting small"))
    == ["P1 may have parted from BAG1", "Last together 06:00", "Counted short 08:00"]
}

test "a parcel that's unpacked from the bag doesn't explain its short count" {
  tab = open_with("{counted_short}\n09:00 unpack P2 BAG1 York", missing: ["P1"])
  expect place_names(tab) == ["Leeds", "York"]
  expect clue_titles(tab) == ["P1 parted from BAG1"]
}
