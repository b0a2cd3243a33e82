import test_tabs { css, open_tab }
import ../helpers { open_with, outline_of, row_of, seen }

with test_tabs

const journey = """
  08:00 pack P1 BAG1 Leeds
  08:10 pack BAG1 VAN1 Leeds
  09:00 seen VAN1 York
  09:30 unpack BAG1 VAN1 York
  10:00 seen VAN1 Hull
  10:30 empty BAG1 York
  """

test "the sample opens where only the truck has been scanned" {
  tab = open_tab("/")
  expect seen(tab, "TRUCK-7") == "Scanned 13:05"
  expect seen(tab, "P-105") == "Assumed from TRUCK-7 13:05"
  expect tab.texts(css(".entry.missing .label")) == ["P-103", "P-105", "P-106", "P-107", "P-120"]
}

test "the outline changes with the moment" {
  tab = open_with(journey, missing: ["P1"])
  expect outline_of(tab) == "Unaccounted for .P1 Hull .VAN1 York .BAG1"
  expect seen(tab, "P1") == "Leeds Scanned 08:00"
  tab.click("Earlier")
  expect outline_of(tab) == "York .BAG1 ..P1 Hull .VAN1"
  expect seen(tab, "P1") == "Assumed from BAG1 09:30"
  tab.type("Moment", "2")
  expect outline_of(tab) == "York .VAN1 ..BAG1 ...P1"
  expect seen(tab, "P1") == "Assumed from VAN1 09:00"
  tab.type("Moment", "0")
  expect outline_of(tab) == "Leeds .BAG1 ..P1" and seen(tab, "P1") == "Scanned 08:00"
}

test "a bag with nothing missing starts closed, and stays open once it's opened" {
  tab = open_with(journey)
  tab.click("Earlier")
  expect outline_of(tab) == "Hull .VAN1 York .BAG1"
  expect tab.name_of(css(".pips")) == "1 parcel"
  tab.click(row_of("BAG1"))
  tab.type("Moment", "2")
  expect outline_of(tab) == "York .VAN1 ..BAG1 ...P1"
}

test "a box encloses just what's in its container, and is dashed if that's assumed" {
  tab = open_with(
    "08:00 pack P1 BAG1\n08:00 pack P2 BAG1\n08:10 pack BAG1 VAN1\n08:10 pack P3 VAN1\n09:00 seen VAN1 York",
    missing: ["P1"],
  )
  expect tab.texts(css(".entry:has(.wall.assumed) .label")) == ["BAG1", "P1", "P2"]
  expect tab.texts(css(".entry:has(.wall.assumed.bottom) .label")) == ["P2"]
  expect tab.texts(css(".entry:has(.wall.depth-1.top) .label")) == ["VAN1"]
  expect tab.texts(css(".entry:has(.wall.depth-1.bottom) .label")) == ["P3"]
}

test "a real scan says so if it wasn't at the place that it's listed under" {
  tab = open_with("08:00 seen BAG1 Leeds\n08:10 pack P1 BAG1\n09:00 seen P1 York", missing: ["P1"])
  expect outline_of(tab) == "Leeds .BAG1 ..P1"
  expect seen(tab, "P1") == "York Scanned 09:00"
    and seen(tab, "BAG1") == "place guessed Scanned 08:10"
}

test "a real scan with no place says so" {
  tab = open_with("08:00 pack P1 BAG1\n09:00 empty BAG1 York", missing: ["P1"])
  expect seen(tab, "P1") == "no place Scanned 08:00"
}

test "a closed container marks which of its parcels are missing" {
  tab = open_with("08:00 pack P1 BAG1\n08:00 pack P2 BAG1\n08:00 pack P3 BAG1", missing: ["P2"])
  tab.click(row_of("BAG1"))
  tab.press("left")
  expect tab.count(css(".pips i")) == 3 and tab.count(css(".pips i.missing")) == 1
}
