// What the page says when a short count could be any of several missing things.
import test_tabs
import ./helpers { choose, clue_titles, list_of, open_with }

with test_tabs

fn three_in_a_bag(count: Int) -> Text {
  """
    06:00 pack P1 BAG1 Leeds
    06:00 pack P2 BAG1 Leeds
    06:00 pack P3 BAG1 Leeds
    08:00 count BAG1 {count} York
    10:00 seen BAG1 Hull
    """
}

test "a count that lacks one of three missing parcels is only a doubt for each" {
  tab = open_with(three_in_a_bag(2), missing: ["P1", "P2", "P3"])
  expect clue_titles(tab) == ["P1", "P2", "P3"].map(label => "{label} may have parted from BAG1")
  expect list_of(tab) == "Leeds 15, Hull 12, York 9"
}

test "a count that lacks as many as are missing shows that they've left" {
  one = open_with(three_in_a_bag(2), missing: ["P1"])
  expect clue_titles(one) == ["P1 parted from BAG1"] and list_of(one) == "Leeds 5, York 3"
  two = open_with(three_in_a_bag(1), missing: ["P1", "P2"])
  expect clue_titles(two) == ["P1 parted from BAG1", "P2 parted from BAG1"]
  expect list_of(two) == "Leeds 10, York 6"
}

test "a missing parcel that's scanned out afterward casts no doubt on the count" {
  tab = open_with("{three_in_a_bag(2)}\n10:05 unpack P2 BAG1 Hull", missing: ["P1", "P2"])
  expect clue_titles(tab) == ["P1 parted from BAG1", "The trail ends with P2"]
  expect list_of(tab) == "Hull 8, Leeds 5, York 3"
}

const two_in_a_cage = """
  06:00 pack P1 BAG1 Leeds
  06:00 pack P2 BAG2 Leeds
  06:30 pack BAG1 CAGE1 Leeds
  06:30 pack BAG2 CAGE1 Leeds
  08:00 count CAGE1 1 York
  10:00 seen CAGE1 Hull
  """

test "a count that lacks one of two bags with missing parcels is only a doubt for each" {
  tab = open_with(two_in_a_cage, missing: ["P1", "P2"])
  expect clue_titles(tab) == ["BAG1 may have parted from CAGE1", "BAG2 may have parted from CAGE1"]
  expect list_of(tab) == "Leeds 10, Hull 8, York 6"
}

test "a suggested or kept bag is followed to where its cage strayed, past such a count" {
  log = """
    05:00 seen P3 Leeds
    06:00 pack P1 BAG1 Leeds
    06:00 pack P2 BAG2 Leeds
    06:20 count BAG2 2 Leeds
    06:30 pack BAG1 CAGE1 Leeds
    06:30 pack BAG2 CAGE1 Leeds
    06:40 pack CAGE1 VAN1 Leeds
    07:50 seen VAN1 York
    08:00 count CAGE1 1 York
    10:00 seen CAGE1 Hull
    12:00 seen VAN1 Exeter
    """
  tab = open_with(log, missing: ["P1", "P2", "P3"])
  choose(tab, "P3")
  expect list_of(tab) == "Hull 9, Leeds 8"
  tab.click("Theories")
  tab.click("Keep P3 in BAG2")
  expect list_of(tab) == "Hull 20, Leeds 8"
}
