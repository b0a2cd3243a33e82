// What the page makes of scans that have the same time.
import test_tabs { BrowserTab, css }
import ./helpers { open_with, outline_of, place_names }

with test_tabs

const moved_at_york = """
  08:00 pack P1 BAG1 Leeds
  09:00 unpack P1 BAG1 York
  09:00 pack P1 BAG2 York
  10:00 seen BAG2 Hull
  """

fn expect_p1_at_hull(tab: BrowserTab) {
  expect tab.texts(css(".oddities p")) == []
  expect outline_of(tab).contains("Hull .BAG2 ..P1")
  expect place_names(tab) == ["Hull", "York"]
}

test "an export that's pasted twice adds up" {
  expect_p1_at_hull(open_with("{moved_at_york}\n{moved_at_york}", missing: ["P1"]))
}

test "a history that's pasted newest first keeps the parcel's bag" {
  expect_p1_at_hull(open_with(moved_at_york.lines().reversed().join("\n"), missing: ["P1"]))
}

test "a bag is unpacked before it's found empty" {
  log = """
    08:00 pack P1 BAG1 Leeds
    08:00 pack P2 BAG1 Leeds
    09:00 empty BAG1 York
    09:00 unpack P2 BAG1 York
    """
  tab = open_with(log, missing: ["P1"])
  expect tab.texts(css(".oddities p")) == ["BAG1 found empty at York, but it should have held 1."]
  expect place_names(tab) == ["Leeds", "York"]
}

test "the help for pasting gives the order of ties" {
  tab = open_with(moved_at_york)
  tab.click("Edit scans")
  expect tab.texts(css(".editor aside li"))
    .any(text => text.contains("Other ties keep their pasted order."))
}
