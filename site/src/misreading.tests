// A line that could be misread is skipped with a warning, and costs the search no parcel.
import test_tabs { BrowserTab, css, open_tab }
import ./helpers { list_of, open_case, open_with, row_of, sample_list, save_scans, saved }
import ./sample

with test_tabs

test "a note that begins with a kind is skipped, and nothing else is" {
  note = each("Cage CAGE-3 damaged, P-120 crushed", "Truck TRUCK-7 left Derby without CAGE-3")
  tab = open_tab("/")
  save_scans(tab, "{sample.inquiry().log}{note}")
  expect tab.is_visible("1 line skipped") and list_of(tab) == sample_list
  tab.click("1 line skipped")
  expect tab.texts(css(".problems b")) == ["Line 66:"]
}

test "a zone or a bare kind doesn't make up a parcel or a place" {
  line = each(
    "08:00 CET seen P1 York",
    "2027-01-08 06:05 +01:00 seen P1 Leeds",
    "06:05 pack P1 into bag ABC Leeds",
  )
  tab = open_tab("/")
  tab.click("Paste new scans")
  tab.paste("Scans", line)
  expect tab.texts(css(".tally")) == ["0 scans read, and 1 line will be skipped"]
  expect tab.texts(css(".problems b")) == ["Line 1:"]
}

test "lines that only look like those are still read" {
  (lines, expected) = each(
    ("bag ABC / 06:05 pack P1 into bag ABC Leeds", "Leeds 8"),
    ("06:05 pack P1 into bag at Leeds", "Leeds 8"),
    (
      "bag 7731 7732 / cage YORK HULL / 06:00 pack P1 7731 Leeds / 06:30 pack 7731 YORK at Leeds / 08:00 P1 seen LS1 hub",
      "LS1 hub 12",
    ),
    (
      "06:00 GMT pack P1 BAG1 Leeds / 09:00 utc seen BAG1 York / 1:00 pm seen BAG1 Hull",
      "Hull 8, Leeds 2",
    ),
  )
  tab = open_case(lines)
  expect tab.count(css(".skipped")) == 0 and list_of(tab) == expected
}

fn warnings(tab: BrowserTab) -> List<Text> { tab.texts(css("main .alert p")) }

test "a missing parcel that's read as a container is pointed out, and sought again afterward" {
  tab = open_tab("/")
  save_scans(tab, "{sample.inquiry().log}cage P-120")
  tab.paste("Missing parcels", "P-999,")
  expect saved(tab).missing.sorted() == sample.inquiry().missing + ["P-999"]
  expect warnings(tab)
    == ["P-120 is missing but is read as a container, so it isn't searched for. Check the scans."]
  save_scans(tab, sample.inquiry().log)
  expect tab.count(css(".chip")) == 6 and list_of(tab) == sample_list and warnings(tab) == []
}

test "so is one whose scans are all skipped for that, even if no others are left" {
  other = each("", "07:00 seen P2 York")
  tab = open_with("cage P1\n06:00 pack P1 BAG1 Leeds\n{other}", missing: ["P1"])
  expect warnings(tab).map(it => Text(it.cut(',').0))
    == ["P1 is missing but is read as a container"]
}

test "a label that really is a container's can be taken off the missing parcels" {
  tab = open_with("bag 77\n08:00 pack P1 77 Leeds", missing: ["77", "P1"])
  tab.click("Take 77 off the missing parcels")
  expect saved(tab).missing == ["P1"] and warnings(tab) == []
}

test "such a label still counts as a missing parcel if no scan reads it" {
  (start, scan) = ("06:00 pack P1 BAG1 Leeds\n06:00 seen BAG2 Leeds", "07:00 seen P2 Derby")
  end = "09:00 empty BAG1 Hull\n10:00 count BAG2 2 York"
  tab = open_with("{start}\n{scan}\n{end}", missing: ["P1", "P2"])
  tab.type("Moment", "0")
  tab.drag(row_of("P1"), row_of("BAG2"))
  expect tab.texts(css(".verdict")) == ["Supported"] and warnings(tab) == []
  expect list_of(tab) == "York 20, Derby 8, Leeds 5, Hull 3"

  warning = "P2 is missing but is read as a container, so it isn't searched for. Check the scans."
  save_scans(tab, "{start}\n{scan}\n{end}\ncage P2")
  expect tab.texts(css(".verdict")) == ["Possible"] and warnings(tab) == [warning]
  expect tab.has_text(css(".findings"), "with only 1 parcel missing")
  expect list_of(tab) == "Leeds 5, York 4, Hull 3"

  save_scans(tab, "{start}\n{end}\ncage P2")
  expect tab.texts(css(".verdict")) == ["Supported"] and warnings(tab) == [warning]
  expect list_of(tab) == "York 20, Leeds 5, Hull 3"
}
