import test_tabs { css, open_tab, role }
import ../helpers { list_of, open_case, open_with, outline_of, place_names, row_of, time_shown }

with test_tabs

const log = "08:00 pack P1 BAG1 Leeds\n09:00 seen BAG1 York"

test "pasted scans replace the sample, and are there after a reload" {
  tab = open_tab("/")
  tab.click("Paste new scans")
  expect tab.is_disabled("Start a new inquiry")
  tab.paste("Scans", log)
  expect tab.texts(css(".tally")) == ["2 scans read"]
  tab.click("Start a new inquiry")
  expect outline_of(tab) == "York .BAG1" and time_shown(tab) == "09:00"
  tab.reload()
  expect outline_of(tab) == "York .BAG1"
}

test "replacing an inquiry is confirmed first, and can be undone" {
  tab = open_with(log, missing: ["P1"])
  tab.click("Load the sample")
  tab.click("Replace it")
  expect time_shown(tab) == "13:05" and tab.is_visible("Sample data")
  tab.click("Undo")
  expect outline_of(tab) == "York .BAG1 ..P1"
}

test "a line that can't be read is pointed out, and the rest are used" {
  tab = open_with(log, missing: ["P1"])
  tab.click("Edit scans")
  tab.type("Scans", "{log}\n09:30 seen BAG1\n10:00 seen BAG1 Hull")
  expect tab.texts(css(".problems li")) == ["Line 3: Say where BAG1 was seen."]
  expect tab.texts(css(".tally")) == ["3 scans read, and 1 line will be skipped"]
  tab.click("Save")
  expect outline_of(tab) == "Hull .BAG1 ..P1"
  tab.click("1 line skipped")
  expect tab.value("Scans").contains("09:30 seen BAG1\n")
}

test "a half-finished edit isn't lost or saved by accident" {
  tab = open_with(log)
  tab.click("Edit scans")
  tab.type("Scans", "10:00 seen VAN1 Hull")
  tab.click("Cancel")
  tab.click("Keep editing")
  expect tab.value("Scans") == "10:00 seen VAN1 Hull"
  tab.click("Cancel")
  tab.click("Discard")
  expect outline_of(tab) == "York .BAG1"
  tab.click("Edit scans")
  expect tab.value("Scans") == log
}

test "a dropped file is added below what's there" {
  tab = open_with(log)
  tab.click("Edit scans")
  tab.add_file("more.csv", "text/csv", "10:00,seen,BAG1,Hull".bytes)
  tab.drop_files("Scans", ["more.csv"])
  tab.click("Save")
  expect outline_of(tab) == "Hull .BAG1"
}

test "with no scans, the page says what to do" {
  tab = open_with(log)
  tab.click("Edit scans")
  tab.type("Scans", "")
  tab.click("Save")
  expect tab.is_visible("There are no scans yet")
}

test "scans that are too many to save can still be worked on" {
  tab = open_tab("/")
  tab.set_storage_full(true)
  tab.click("Paste new scans")
  tab.paste("Scans", log)
  tab.click("Start a new inquiry")
  tab.paste(css(".picker input"), "P1,")
  expect outline_of(tab) == "York .BAG1 ..P1"
}

test "one tab's edit keeps what another has noted meanwhile" {
  tab = open_with(log)
  other = open_tab("/")
  tab.click("Edit scans")
  tab.type("Scans", "{log}\n10:00 seen BAG1 Hull")
  other.paste(css(".picker input"), "P1,")
  tab.click("Save")
  expect outline_of(tab) == "Hull .BAG1 ..P1" and outline_of(other) == "Hull .BAG1 ..P1"
}

test "one tab's edit doesn't erase scans that another has saved meanwhile" {
  set_time_limit(120s)
  tab = open_with(log)
  other = open_tab("/")
  tab.click("Edit scans")
  tab.type("Scans", "{log}\n10:00 seen BAG1 Hull")
  other.click("Edit scans")
  other.type("Scans", "{log}\n11:00 seen BAG1 Derby")
  other.click("Save")
  tab.click("Save")
  expect outline_of(other) == "Derby .BAG1"
  tab.click("Keep editing")
  expect tab.value("Scans") == "{log}\n10:00 seen BAG1 Hull"
  tab.click("Save")
  tab.click("Replace them")
  expect outline_of(other) == "Hull .BAG1"
}

test "Undo asks before it erases what's been done since" {
  tab = open_with(log, missing: ["P1"])
  tab.click("Load the sample")
  tab.click("Replace it")
  tab.click("Searched Leeds hub")
  tab.click("Undo")
  expect time_shown(tab) == "13:05"
  tab.click("Go back")
  expect outline_of(tab) == "York .BAG1 ..P1"
}

test "the sample asks before it replaces missing labels that have no scans yet" {
  tab = open_with("", missing: ["P1"])
  tab.click("Load the sample")
  expect tab.is_visible("Replace your inquiry with the sample?")
}

test "the browser asks before a reload only if that would lose an edit" {
  tab = open_with(log)
  tab.click("Edit scans")
  tab.reload()
  expect tab.browser_messages() == []
  tab.click("Edit scans")
  tab.type("Scans", "10:00 seen VAN1 Hull")
  tab.reload()
  expect tab.browser_messages() == ["Leave site?"]
}

const overnight_warning = "These scans have no date and a gap of over 12 hours. All are taken as one day, so overnight scans need dates."

test "undated scans that seem to run past midnight get a warning, until they have dates" {
  tab = open_with("06:00 seen P1 Leeds\n18:00 seen P1 York", missing: ["P1"])
  expect tab.count(css(".day-doubt")) == 0
  tab.click("Edit scans")
  expect tab.count(css(".day-doubt")) == 0
  tab.type("Scans", "23:40 pack P1 BAG1 Leeds\n00:10 seen BAG1 York")
  expect tab.texts(css(".editor .day-doubt, .tally")) == [overnight_warning, "2 scans read"]
  tab.click("Save")
  expect tab.texts(css("main .day-doubt")) == [overnight_warning]
  expect place_names(tab) == ["Leeds"] and tab.count(css(".skipped")) == 0
  tab.click("Edit scans")
  tab.type("Scans", "2027-01-08 23:40 pack P1 BAG1 Leeds\n2027-01-09 00:10 seen BAG1 York")
  expect tab.count(css(".editor .day-doubt")) == 0
  tab.click("Save")
  expect tab.count(css(".day-doubt")) == 0 and place_names(tab) == ["York", "Leeds"]
}

const late_date = "23:40 pack P1 BAG1 Leeds\n2027-01-09\n00:10 seen BAG1 York"

const undated_warning =
  "Line 1 has no date and is taken to be on 9 January 2027. If that's wrong, put its date above it."

test "a scan above the first date gets a warning, until its own day has a date" {
  text = each(late_date, "{late_date}\n{late_date}", "{late_date}{late_date}")
  tab = open_with(log, missing: ["P1"])
  tab.click("Edit scans")
  expect tab.has_text(css(".editor aside"), "date the first day too")
  tab.type("Scans", text)
  expect tab.texts(css(".editor .alert")) == [undated_warning]
  tab.click("Save")
  expect tab.texts(css("main .alert")) == [undated_warning]
  expect list_of(tab) == "Leeds 8" and tab.count(css(".skipped")) == 0
  tab.click("Edit scans")
  tab.type("Scans", "2027-01-08\n{late_date}")
  expect tab.count(css(".editor .alert")) == 0
  tab.click("Save")
  expect tab.count(css(".alert")) == 0 and list_of(tab) == "York 8, Leeds 2"
}

test "text that's pasted twice with no line break between is read once" {
  tab = open_with(log)
  tab.click("Edit scans")
  tab.type("Scans", "{late_date}{late_date}")
  expect tab.texts(css(".editor .alert, .tally")) == [undated_warning, "2 scans read"]
}

test "skipped lines are listed in order, and the warning names the first undated scan that's read" {
  tab = open_case(
    "05:00 seen P1 in BAG1 / P1 crushed / 06:00 pack P1 BAG1 Leeds / 07:00 CET seen P1 Hull / 2027-01-08 / 09:00 seen BAG1 York"
  )
  expect list_of(tab) == "York 8, Leeds 2"
  tab.click("3 lines skipped")
  expect tab.texts(css(".problems b")) == ["Line 1:", "Line 2:", "Line 4:"]
  expect tab.texts(css(".editor .alert")) == [
    "Line 3 has no date and is taken to be on 8 January 2027. If that's wrong, put its date above it.",
  ]
}
