import test_tabs { css, open_tab, role }
import ../helpers { open_with, row_of, seen }

with test_tabs

const log = """
  08:00 pack P1 BAG1 Leeds
  08:05 pack P2 BAG1 Leeds
  08:06 pack P3 BAG1 Leeds
  08:10 pack BAG1 VAN1
  09:00 seen VAN1 York
  """

test "a trail sets the last real scan beside the last assumed one" {
  tab = open_with(log, missing: ["P1"])
  tab.click(row_of("P1"))
  expect tab.texts(css(".summary :is(dt, dd)"))
    == ["Last really scanned", "Leeds 08:00", "Last assumed", "York 09:00"]
  expect tab.texts(css(".stops .where > *"))
    == ["Leeds", "Scanned", "Leeds", "Assumed from BAG1", "York", "Assumed from VAN1"]
  expect tab.texts(css(".stops .hint"))
    == ["P1 packed into BAG1", "P2 packed into BAG1, and 2 more by 08:10", "VAN1 scanned"]
  tab.click("Earlier")
  expect tab.texts(css(".stops .later b")) == ["York"]
}

test "only a trail's assumed stops are drawn as assumed, and its last real scan is the latest" {
  tab = open_with("{log}\n10:00 unpack P1 BAG1 Hull", missing: ["P1"])
  tab.click(row_of("P1"))
  expect tab.texts(css(".stops .stop.assumed time")) == ["08:05", "09:00"]
  expect tab.texts(css(".stops .stop:not(.assumed) time")) == ["08:00", "10:00"]
  expect tab.texts(css(".summary :is(dt, dd)")) == ["Last really scanned", "Hull 10:00"]
}

test "a parcel can be marked as missing from its trail, and as found again" {
  tab = open_with(log, missing: ["P1"])
  tab.click(row_of("P2"))
  tab.click(role(:switch, "Missing"))
  expect tab.texts(css(".entry.missing .label")) == ["P1", "P2"]
  tab.click(role(:switch, "Missing"))
  expect tab.texts(css(".entry.missing .label")) == ["P1"]
}

test "once a van is found empty the outline falls back, and the trail keeps what was assumed" {
  tab = open_with("{log}\n10:00 empty VAN1 York", missing: ["P1"])
  expect seen(tab, "P1") == "Assumed from BAG1 08:10"
  tab.click(row_of("P1"))
  expect tab.texts(css(".summary :is(dt, dd)"))
    == ["Last really scanned", "Leeds 08:00", "Last assumed", "York 09:00"]
  expect tab.texts(css(".stops .tag")) == ["Scanned", "Assumed from BAG1", "Assumed from VAN1"]
}

test "a last assumed sighting says so if its container was then found empty" {
  tab = open_with("{log}\n10:00 empty VAN1 Hull", missing: ["P1"])
  tab.click(row_of("P1"))
  expect tab.texts(css(".doubt"))
    == ["It may never have been there: VAN1 found empty at Hull, 10:00."]
}
