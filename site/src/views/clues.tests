import test_tabs { css, open_tab }
import ../helpers { clue_titles, open_with, time_shown }

with test_tabs

test "the sample's partings, shared containers and odd scans are those worked out by hand" {
  tab = open_tab("/")
  expect clue_titles(tab) == [
    "BAG-12 parted from CAGE-3",
    "P-103 parted from BAG-11",
    "P-120 may have parted from TRUCK-7",
  ]
  expect tab.texts(css(".stop > *")) == [
    "Derby cross-dock", "Last together 09:58", "Bristol depot", "Found empty 13:38",
    "Leeds hub", "Last together 06:12", "Bristol depot", "Counted short 13:50",
    "Leeds hub", "Last together 07:05", "Bristol depot", "Not scanned out 13:20",
  ]
  expect tab.texts(css(".parting .hint")) == ["Recorded inside: P-105, P-106 and P-107"]
  expect tab.texts(css(".shared .label")) == ["BAG-12", "CAGE-3", "CAGE-1", "TRUCK-7"]
  expect tab.texts(css(".share"))
    == ["3 of 3 missing", "3 of 5 missing", "4 of 9 missing", "5 of 12 missing"]
  expect tab.attribute(css(".shared li:nth-child(2) .bar i"), "style") == "width: 60%;"
  expect tab.texts(css(".oddities p")) == [
    "CAGE-3 found empty at Bristol depot, but it should have held 1.",
    "BAG-11 counted with 3 inside at Bristol depot, but it should have held 4.",
    "BAG-14 counted with 4 inside at Newcastle depot, but it should have held 3.",
  ]
}

test "a time in a clue goes to that moment" {
  tab = open_tab("/")
  tab.click(css(".parting button", text: "09:58"))
  expect time_shown(tab) == "09:58"
}

test "a missing label that turns out to be a container's is left out" {
  tab = open_with("bag 77\n08:00 pack P1 77 Leeds", missing: ["77", "P1"])
  expect tab.count(css(".chip")) == 1 and tab.count(css(".unscanned")) == 0
}

test "a parcel that comes out of the wrong bag is told where it should have been" {
  tab = open_with(
    "08:00 pack P1 BAG1\n09:00 unpack P1 BAG2\n10:00 unpack P1 BAG1\n11:00 count BAG1 1"
  )
  expect tab.texts(css(".oddities p")) == [
    "P1 unpacked from BAG2, but it should have been in BAG1.",
    "P1 unpacked from BAG1, but it shouldn't have been in anything.",
    "BAG1 counted with 1 inside, but it should have been empty.",
  ]
}

test "missing parcels can be pasted in any case, and removed" {
  tab = open_with("08:00 pack P1 BAG1 Leeds\n08:00 pack P2 BAG1\n09:00 seen BAG1 York")
  expect tab.is_visible("No container has held two of the missing parcels.")
  tab.paste(css(".picker input"), "p1, P2 P1\nP77\nbag1")
  expect clue_titles(tab) == ["The trail ends with BAG1"]
  expect tab.texts(css(".share")) == ["2 of 2 missing"]
  expect tab.is_visible("No scan mentions P77.")
  expect tab.is_visible("BAG1 is a container. Add the parcels that were in it.")
  tab.click(css(".chip:nth-child(2) .chip-remove"))
  expect tab.texts(css(".parting .hint")) == ["Recorded inside: P1"]
    and tab.count(css(".share")) == 0
}
