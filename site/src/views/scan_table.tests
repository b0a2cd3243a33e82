import test_tabs { css }
import ../helpers { open_with, row_of, time_shown }

with test_tabs

const log = "09:00 seen BAG2 York\n08:00 pack P1 BAG1 Leeds\n09:30 empty BAG1"

test "the history is listed in order, and is the same while a theory is shown" {
  expected: List<Text> = [
    "08:00",
    "P1 packed into BAG1",
    "Leeds",
    "09:00",
    "BAG2 scanned",
    "York",
    "09:30",
    "BAG1 found empty",
    "Probably Leeds",
  ]
  tab = open_with(log, missing: ["P1"])
  tab.click("All scans")
  expect tab.texts(css(".scan-table td")) == expected
  tab.drag(row_of("P1"), row_of("BAG2"))
  tab.click("All scans")
  expect tab.count(css(".entry.supposed")) == 1 and tab.texts(css(".scan-table td")) == expected
}

test "a scan can be found, and its moment shown" {
  tab = open_with(log)
  tab.click("All scans")
  tab.type("Find a label or a place", "york")
  tab.click(css(".scan-table td button"))
  expect time_shown(tab) == "09:00"
}
