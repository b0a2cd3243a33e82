// The page's own suggestions, from pasted scans to the list of places.
import test_tabs { BrowserTab, css, open_blank_tab, open_tab }
import ./helpers {
  clue_titles, list_of, open_case, open_with, row_of, sample_list, saved_json, seen,
}
import ./rules/examples { with_line_breaks }

with test_tabs

fn suggested_reasons(tab: BrowserTab) -> List<Text> {
  tab.texts(css(".places [data-why$=suggestion]"))
}

// Each card's title and start, or its rivals and theirs.
fn cards(tab: BrowserTab) -> List<Text> {
  tab.click(css("[role=tab]:nth-child(3)"))
  expect tab.texts(css(".suggestion .tag"))
    == List.filled(tab.count(css(".suggestion")), Text("Suggested"))
  tab.texts(css(".suggestion :is(h4, header .start, .rivals p)"))
}

const strong = "That's only suggested, by a count that's too high."
const weak = "That's only suggested, with rivals or mixed evidence."

test "the sample has one suggestion, which can be kept, and comes back when that's discarded" {
  tab = open_tab("/")
  expect cards(tab) == ["P-103 in BAG-14", "from 06:12"] and list_of(tab) == sample_list
  expect tab.texts(css(".suggestion p"))
    == ["14:20 BAG-14 counted with 4 inside at Newcastle depot, which is 1 too many."]
  tab.click("Keep P-103 in BAG-14")
  expect tab.is_focused(css(".trial"))
  expect tab.texts(css(".trial :is(h4, header time, .verdict)"))
    == ["P-103 in BAG-14", "06:12", "Supported"]
  expect cards(tab) == [] and list_of(tab).starts_with("Newcastle depot 20, Derby cross-dock 17")
  tab.click("Discard P-103 in BAG-14")
  expect cards(tab) == ["P-103 in BAG-14", "from 06:12"] and list_of(tab) == sample_list
}

test "dismissing it frees its room, across a reload, until it's restored" {
  tab = open_tab("/")
  expect cards(tab) == ["P-103 in BAG-14", "from 06:12"]
  tab.click("Dismiss P-103 in BAG-14")
  for _ in 0..2 {
    expect cards(tab) == ["P-120 in BAG-14", "from 07:05"]
    expect list_of(tab).contains("Newcastle depot 9,")
    expect suggested_reasons(tab) == ["P-120: look in BAG-14. {strong}"]
    tab.reload()
  }

  tab.click("Theories")
  tab.click("Restore P-103 in BAG-14")
  expect cards(tab) == ["P-103 in BAG-14", "from 06:12"] and list_of(tab) == sample_list
  expect tab.count(css(".dismissed")) == 0
}

test "a dismissal outlasts an edit that moves the start or drops the bag, but not a new inquiry" {
  log = "06:00 seen P1 York\n06:10 seen BAG1 York\n07:00 count BAG1 1 York"
  tab = open_with(log, missing: ["P1"])
  tab.click("Theories")
  tab.click("Dismiss P1 in BAG1")
  for edited in ["06:00 seen P1 York", log.replace("06:10", "06:20")] {
    tab.click("Edit scans")
    tab.type("Scans", edited)
    tab.click("Save")
    expect cards(tab) == [] and tab.texts(css(".dismissed p")) == ["P1 in BAG1"]
  }

  tab.click("Paste new scans")
  tab.paste("Scans", log)
  tab.click("Start a new inquiry")
  tab.paste(css(".picker input"), "P1,")
  expect cards(tab) == ["P1 in BAG1", "from 06:10"] and tab.count(css(".dismissed")) == 0
}

test "an inquiry from before dismissals still opens, with its theories and ticks" {
  tab = open_blank_tab()
  log = `06:00 seen P1 York\n06:00 seen P2 Hull\n06:10 seen BAG1 York\n07:00 count BAG1 2 York`
  old_json = `{"stet_version":2,"log":"LOG","missing":["P1","P2"],"theories":[{"item":{"kind":"parcel","name":"P2"},"container":{"kind":"bag","name":"BAG1"},"from":"1970-01-01T06:10:00.000Z"}],"ticks":[{"place":"Hull","parcels":["P2"],"theories":[]}]}`
  tab.store(:local, "inquiry", old_json.replace("LOG", log))
  tab.visit("/")
  expect cards(tab) == ["P1 in BAG1", "from 06:10"] and tab.is_checked("Searched Hull")
  expect tab.texts(css(".trial h4")) == ["P2 in BAG1"]
}

test "until it's kept, a suggestion isn't in the outline, a trail or a lane, and nothing is saved" {
  tab = open_tab("/")
  tab.click(css(".lane button", text: "P-103"))
  drawn = css(".nesting, .chart")
  (before, trail) = (tab.texts(drawn), tab.texts(css(".trail")))
  expect cards(tab).size == 2 and tab.texts(drawn) == before and tab.count(css(".supposed")) == 0
  expect seen(tab, "P-103") == "Assumed from TRUCK-7 13:05" and not trail[0].contains("Newcastle")
  expect saved_json(tab) is none
  tab.click("Keep P-103 in BAG-14")
  expect tab.texts(css(".entry.supposed .label")) == ["P-103"]
}

test "a lost bag is suggested for the cage that it met, and leads to both its parcels" {
  tab = open_case(
    "06:00 pack P1 BAG1 Leeds / 06:00 pack P2 BAG1 Leeds / 06:10 pack BAG1 CAGE1 Leeds / 06:20 seen CAGE2 Leeds / 06:20 seen CAGE3 Derby / 09:00 empty CAGE1 Hull / 10:00 count CAGE2 1 York / 10:30 count CAGE3 1 Derby",
    missing: ["P1", "P2"],
  )
  expect list_of(tab) == "York 18, Leeds 10, Hull 6"
  expect cards(tab) == ["BAG1 in CAGE2", "from 06:20"]
  expect suggested_reasons(tab) == ["P1 and P2: look in CAGE2. {strong}"]
}

const two_lost = "06:00 pack P1 BAG1 Leeds / 06:00 pack P2 BAG2 Leeds / 06:00 seen BAG3 Leeds / 09:00 empty BAG1 Hull / 09:00 empty BAG2 Hull"

test "two parcels are rivals for one surplus, and mixed if both are dragged there" {
  tab = open_case("{two_lost} / 10:00 count BAG3 1 York", missing: ["P1", "P2"])
  expect list_of(tab) == "Leeds 10, York 8, Hull 6"
  expect cards(tab) == ["2 rivals for BAG3", "P1 from 06:00", "P2 from 06:00"]
  tab.type("Moment", "0")
  tab.drag(row_of("P1"), row_of("BAG3"))
  tab.drag(row_of("P2"), row_of("BAG3"))
  expect tab.texts(css(".verdict")) == ["Mixed evidence", "Mixed evidence"]
  expect list_of(tab) == "York 16, Leeds 10, Hull 6"
}

test "with room for both they aren't rivals" {
  tab = open_case("{two_lost} / 10:00 count BAG3 2 York", missing: ["P1", "P2"])
  expect list_of(tab) == "York 18, Leeds 10, Hull 6"
  expect cards(tab) == ["P1 in BAG3", "from 06:00", "P2 in BAG3", "from 06:00"]
}

test "where a bag was counted high twice, each rival says which counts are behind it" {
  counts = "07:00 count BAG3 1 Leeds / 08:00 seen P2 Leeds / 10:00 count BAG3 1 York"
  tab = open_case("{two_lost} / {counts}", missing: ["P1", "P2"])
  expect cards(tab) == [
    "2 rivals for BAG3",
    "P1 from 06:00, counted at 07:00 and 10:00",
    "P2 from 08:00, counted at 10:00",
  ]
  expect tab.texts(css(".suggestion .count time")) == ["07:00", "10:00"]
}

const two_bags =
  "{two_lost} / 10:00 count BAG3 1 York / 06:00 seen BAG4 Leeds / 11:00 count BAG4 1 York"

test "a parcel counts once at a place, where the list and its copy name each suggested bag" {
  tab = open_case(two_bags, missing: ["P1", "P2"])
  expect list_of(tab) == "Leeds 10, York 8, Hull 6"
  expect suggested_reasons(tab) == ["P1 and P2: look in BAG3 or BAG4. {weak}"]
  tab.click("Copy the list")
  expect tab.copied()?.contains("2. York\n   P1, P2: look in BAG3 or BAG4. {weak}\n") == true
}

test "keeping one rival leaves the other bag to the other parcel" {
  tab = open_case(two_bags, missing: ["P1", "P2"])
  rows = ["P1 from 06:00", "P2 from 06:00"]
  expect cards(tab)
    == ["2 rivals for BAG3", rows[0], rows[1], "2 rivals for BAG4", rows[0], rows[1]]
  tab.click("Keep P1 in BAG3")
  expect cards(tab) == ["P2 in BAG4", "from 06:00"] and list_of(tab) == "York 29, Leeds 10, Hull 6"
  expect tab.texts(css("article h4")) == ["P1 in BAG3", "P2 in BAG4"]
}

test "dismissing one rival leaves its other bag, and ends the rivalry" {
  tab = open_case(two_bags, missing: ["P1", "P2"])
  tab.click("Theories")
  tab.click("Dismiss P1 in BAG3")
  expect cards(tab)
    == ["P2 in BAG3", "from 06:00", "2 rivals for BAG4", "P1 from 06:00", "P2 from 06:00"]
  expect list_of(tab) == "York 13, Leeds 10, Hull 6"
  expect suggested_reasons(tab)
    == ["P2: look in BAG3 or BAG4. {strong}", "P1: look in BAG4. {weak}"]
}

test "a clue's card leads to its own suggestions, if it has any" {
  tab = open_tab("/")
  expect tab.texts(css(".parting .lead-on")) == ["See 1 suggestion for P-103"]
  tab.click("See 1 suggestion for P-103")
  expect tab.texts(css(".suggestion h4")) == ["P-103 in BAG-14"]
  expect tab.is_focused(css("h3", text: "Suggested for P-103"))

  // With none left for it, the others are shown.
  tab.click("Dismiss P-103 in BAG-14")
  expect tab.texts(css(".suggestion h4")) == ["P-120 in BAG-14"]
}

test "there the thing is first among its rivals, and other things' cards are a click away" {
  tab = open_case(two_bags, missing: ["P1", "P2"])
  tab.click("Theories")
  tab.click("Dismiss P2 in BAG3")
  tab.click("Clues")
  expect tab.texts(css(".lead-on")) == ["See 2 suggestions for P1", "See 1 suggestion for P2"]
  tab.click("See 1 suggestion for P2")
  expect tab.texts(css(".suggestion :is(h4, .label)")) == ["2 rivals for BAG4", "P2", "P1"]
  tab.click("See all suggestions")
  expect tab.texts(css(".suggestion :is(h4, .label)"))
    == ["P1 in BAG3", "2 rivals for BAG4", "P1", "P2"]
}

test "a strong suggestion's reason names the weaker ones at its place too" {
  bags =
    "06:00 seen BAG1 York / 06:00 seen BAG2 York / 07:00 count BAG1 1 / 07:00 count BAG2 1 York"
  tab = open_case("06:00 seen P1 York / {bags} / 08:00 empty BAG1 York")
  expect list_of(tab) == "York 9"
  expect suggested_reasons(tab) == ["P1: look in BAG2 or BAG1. {strong}"]
  expect cards(tab) == ["P1 in BAG2", "from 06:00", "P1 in BAG1", "from 06:00"]
}

const opened = "06:00 pack P1 BAG1 Leeds / 06:00 pack P2 BAG2 Leeds / 09:00 empty BAG1 Hull / 10:00 count BAG2 2 York"

test "a bag that's opened without the parcel is a weak suggestion" {
  tab = open_case("{opened} / 10:05 unpack P2 BAG2 York")
  expect list_of(tab) == "Leeds 5, York 4, Hull 3" and cards(tab) == ["P1 in BAG2", "from 06:00"]
  expect tab.is_visible("The evidence is mixed. Keep it to see what's against it.")
}

test "if the extra one came out, nothing is suggested, and a theory is mixed" {
  tab = open_case("{opened} / 10:05 unpack P7 BAG2 York")
  expect list_of(tab) == "Leeds 5, Hull 3" and cards(tab) == []
  tab.type("Moment", "0")
  tab.drag(row_of("P1"), row_of("BAG2"))
  expect tab.texts(css(".verdict")) == ["Mixed evidence"]
}

const met_at_derby = "06:00 pack P1 BAG1 Leeds / 06:00 pack P2 BAG1 Leeds / 09:00 seen BAG1 Derby / 09:00 seen BAG2 Derby / 10:00 count BAG2 1 York"

test "a parcel may have changed bags on the way, unless it had already left" {
  tab = open_case("{met_at_derby} / 09:30 count BAG1 1 Hull")
  expect list_of(tab) == "York 9, Leeds 5, Hull 3, Derby 1"
  expect cards(tab) == ["P1 in BAG2", "from 09:00"]
  too_late = open_case("{met_at_derby} / 08:00 count BAG1 1 Hull")
  expect list_of(too_late) == "Leeds 5, Hull 3" and cards(too_late) == []
}

fn counted_right_at(place: Str) -> BrowserTab {
  start = "06:00 pack P1 BAG1 Leeds / 06:00 pack P2 BAG1 Leeds / 06:00 seen BAG2 Leeds"
  end = "12:00 empty BAG1 Hull / 13:00 count BAG2 1 Leeds"
  open_case("{start} / 09:00 count BAG1 2 {place} / {end}")
}

test "nothing is suggested at a place that a right count shows the parcel to have left" {
  tab = counted_right_at("Derby")
  expect list_of(tab) == "Derby 5, Hull 3" and cards(tab) == []
  stayed = counted_right_at("Leeds")
  expect list_of(stayed) == "Leeds 9, Hull 3" and cards(stayed) == ["P1 in BAG2", "from 09:00"]
}

test "the outline still falls back to that place, and the clerk's own theory can start there" {
  tab = counted_right_at("Derby")
  tab.type("Moment", "2")
  expect seen(tab, "P1") == "Leeds Scanned 06:00"
  tab.drag(row_of("P1"), row_of("BAG2"))
  expect tab.texts(css(".verdict")) == ["Supported"] and list_of(tab) == "Leeds 20, Derby 5, Hull 3"
}

test "nothing is suggested for a stray" {
  tab = open_case(
    "06:00 pack P1 BAG1 Leeds / 08:00 seen BAG1 York / 09:00 seen P1 Hull / 09:10 seen BAG2 Hull / 10:00 count BAG2 1 Derby"
  )
  expect list_of(tab) == "Hull 12" and cards(tab) == []
}

test "a ticked place that gains a suggestion is unticked, but not when that's kept or discarded" {
  log = "06:00 seen P1 York\n06:10 seen BAG1 York"
  tab = open_with(log, missing: ["P1"])
  tab.click("Searched York")
  tab.click("Edit scans")
  tab.type("Scans", "{log}\n07:00 count BAG1 1 York")
  tab.click("Save")
  expect not tab.is_checked("Searched York") and list_of(tab) == "York 9"
  expect cards(tab) == ["P1 in BAG1", "from 06:10"]
  for control in ["Searched York", "Keep P1 in BAG1", "Discard P1 in BAG1"] {
    tab.click(control)
    expect tab.is_checked("Searched York")
  }
}

test "so is one whose suggestion gains a bag" {
  tab = open_case("{two_lost} / 10:00 count BAG3 1 York", missing: ["P1", "P2"])
  tab.click("Searched York")
  tab.click("Edit scans")
  tab.type("Scans", with_line_breaks(two_bags))
  tab.click("Save")
  expect not tab.is_checked("Searched York")
}

test "a clue's reason with as many points is listed in place of a suggestion" {
  start = "06:00 pack P1 BAG1 Leeds / 06:00 pack P2 BAG1 Leeds / 06:00 seen BAG2 Leeds"
  later = "09:00 unpack P2 BAG1 Hull / 09:30 seen BAG1 York / 10:00 count BAG2 1 York"
  tab = open_case("{start} / {later} / 11:00 empty BAG2 York")
  expect cards(tab) == ["P1 in BAG2", "from 06:00"]
  expect list_of(tab) == "Leeds 5, York 4, Hull 3" and suggested_reasons(tab) == []
}

test "two theories are mixed at a count that isn't the day's first high one" {
  tab = open_case(two_bags, missing: ["P1", "P2"])
  tab.type("Moment", "0")
  tab.drag(row_of("P1"), row_of("BAG4"))
  tab.drag(row_of("P2"), row_of("BAG4"))
  expect tab.texts(css(".verdict")) == ["Mixed evidence", "Mixed evidence"]
  expect list_of(tab) == "York 16, Leeds 10, Hull 6"
}

test "a parcel that has left gets the room before two that an overdrawn count only doubts" {
  start = "06:00 pack P1 BAG1 Leeds / 06:00 pack P2 BAG1 Leeds / 06:00 pack P3 BAG3 Leeds"
  counts = "08:00 count BAG1 1 York / 08:30 empty BAG3 York / 10:00 count BAG2 1 Hull"
  tab = open_case("{start} / 06:00 seen BAG2 Leeds / {counts}", missing: ["P1", "P2", "P3"])
  expect clue_titles(tab)
    == ["P1 may have parted from BAG1", "P2 may have parted from BAG1", "P3 parted from BAG3"]
  expect cards(tab) == ["P3 in BAG2", "from 06:00"] and list_of(tab) == "Leeds 15, York 11, Hull 9"
}

test "a bag's scan overtakes its cage's stray, whether the bag is suggested or kept" {
  log = """
    06:00 pack P1 BAG1 Leeds
    06:00 seen BAG2 Leeds
    08:00 empty BAG1 Derby
    09:00 count BAG2 1 York
    09:10 pack BAG2 CAGE1 York
    09:20 pack CAGE1 VAN1 York
    11:00 seen CAGE1 Hull
    12:00 seen BAG2 Ripon
    13:00 seen VAN1 Ripon
    15:00 seen VAN1 Exeter
    """
  tab = open_case(log)
  expect cards(tab) == ["P1 in BAG2", "from 06:00"] and list_of(tab) == "Ripon 9, Leeds 5, Derby 3"
  tab.click("Keep P1 in BAG2")
  expect tab.texts(css(".verdict")) == ["Supported"]
  expect list_of(tab) == "Ripon 20, Leeds 5, Derby 3"
}
