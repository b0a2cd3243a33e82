// The page's own suggestions, from pasted scans to the list of places.
import test_tabs { BrowserTab, css, open_tab }
import ./helpers { open_with, row_of }

with test_tabs

fn open_case(lines: Str, missing: List<Text> = ["P1"]) -> BrowserTab {
  open_with(lines.replace(" / ", "\n"), missing: missing)
}

// The places in order, with their points.
fn list_of(tab: BrowserTab) -> Text {
  var places = List<Text>()
  for index, name in tab.texts(css(".places h4")) {
    points = tab.name_of(css(".places > li:nth-child({index + 1}) .strength"))
    places.push("{name} {points.cut(' ').0}")
  }

  places.join(", ")
}

fn suggested_reasons(tab: BrowserTab) -> List<Text> {
  tab.texts(css(".places [data-why$=suggestion]"))
}

const strong = "That's only suggested, by a count that's too high."
const weak = "That's only suggested, with rivals or mixed evidence."

test "a lost bag is suggested for the cage that it met, and leads to both its parcels" {
  tab = open_case(
    "06:00 pack P1 BAG1 Leeds / 06:00 pack P2 BAG1 Leeds / 06:10 pack BAG1 CAGE1 Leeds / 06:20 seen CAGE2 Leeds / 06:20 seen CAGE3 Derby / 09:00 empty CAGE1 Hull / 10:00 count CAGE2 1 York / 10:30 count CAGE3 1 Derby",
    missing: ["P1", "P2"],
  )
  expect list_of(tab) == "York 18, Leeds 10, Hull 6"
  expect suggested_reasons(tab) == ["P1 and P2: look in CAGE2. {strong}"]
}

const two_lost = "06:00 pack P1 BAG1 Leeds / 06:00 pack P2 BAG2 Leeds / 06:00 seen BAG3 Leeds / 09:00 empty BAG1 Hull / 09:00 empty BAG2 Hull"

test "two parcels are rivals for one surplus, and mixed if both are dragged there" {
  tab = open_case("{two_lost} / 10:00 count BAG3 1 York", missing: ["P1", "P2"])
  expect list_of(tab) == "Leeds 10, York 8, Hull 6"
  tab.type("Moment", "0")
  tab.drag(row_of("P1"), row_of("BAG3"))
  tab.drag(row_of("P2"), row_of("BAG3"))
  expect tab.texts(css(".verdict")) == ["Mixed evidence", "Mixed evidence"]
  expect list_of(tab) == "York 16, Leeds 10, Hull 6"
}

test "with room for both they aren't rivals" {
  tab = open_case("{two_lost} / 10:00 count BAG3 2 York", missing: ["P1", "P2"])
  expect list_of(tab) == "York 18, Leeds 10, Hull 6"
}

const two_bags =
  "{two_lost} / 10:00 count BAG3 1 York / 06:00 seen BAG4 Leeds / 11:00 count BAG4 1 York"

test "a parcel counts once at a place, where the list and its copy name each suggested bag" {
  tab = open_case(two_bags, missing: ["P1", "P2"])
  expect list_of(tab) == "Leeds 10, York 8, Hull 6"
  expect suggested_reasons(tab) == ["P1 and P2: look in BAG3 or BAG4. {weak}"]
  tab.click("Copy the list")
  expect tab.copied()?.contains("2. York\n   P1, P2: look in BAG3 or BAG4. {weak}\n") == true
}

test "a strong suggestion's reason names the weaker ones at its place too" {
  bags =
    "06:00 seen BAG1 York / 06:00 seen BAG2 York / 07:00 count BAG1 1 / 07:00 count BAG2 1 York"
  tab = open_case("06:00 seen P1 York / {bags} / 08:00 empty BAG1 York")
  expect list_of(tab) == "York 9"
  expect suggested_reasons(tab) == ["P1: look in BAG2 or BAG1. {strong}"]
}

const opened = "06:00 pack P1 BAG1 Leeds / 06:00 pack P2 BAG2 Leeds / 09:00 empty BAG1 Hull / 10:00 count BAG2 2 York"

test "a bag that's opened without the parcel is a weak suggestion" {
  tab = open_case("{opened} / 10:05 unpack P2 BAG2 York")
  expect list_of(tab) == "Leeds 5, York 4, Hull 3"
}

test "if the extra one came out, nothing is suggested, and a theory is mixed" {
  tab = open_case("{opened} / 10:05 unpack P7 BAG2 York")
  expect list_of(tab) == "Leeds 5, Hull 3"
  tab.type("Moment", "0")
  tab.drag(row_of("P1"), row_of("BAG2"))
  expect tab.texts(css(".verdict")) == ["Mixed evidence"]
}

const met_at_derby = "06:00 pack P1 BAG1 Leeds / 06:00 pack P2 BAG1 Leeds / 09:00 seen BAG1 Derby / 09:00 seen BAG2 Derby / 10:00 count BAG2 1 York"

test "a parcel may have changed bags on the way, unless it had already left" {
  tab = open_case("{met_at_derby} / 09:30 count BAG1 1 Hull")
  expect list_of(tab) == "York 9, Leeds 5, Hull 3, Derby 1"
  expect list_of(open_case("{met_at_derby} / 08:00 count BAG1 1 Hull")) == "Leeds 5, Hull 3"
}

test "nothing is suggested for a stray" {
  tab = open_case(
    "06:00 pack P1 BAG1 Leeds / 08:00 seen BAG1 York / 09:00 seen P1 Hull / 09:10 seen BAG2 Hull / 10:00 count BAG2 1 Derby"
  )
  expect list_of(tab) == "Hull 12"
}

test "a ticked place that gains a suggestion is unticked" {
  log = "06:00 seen P1 York\n06:10 seen BAG1 York"
  tab = open_with(log, missing: ["P1"])
  tab.click("Searched York")
  tab.click("Edit scans")
  tab.type("Scans", "{log}\n07:00 count BAG1 1 York")
  tab.click("Save")
  expect not tab.is_checked("Searched York") and list_of(tab) == "York 9"
  tab.click("Searched York")
  expect tab.is_checked("Searched York")
}

test "so is one whose suggestion gains a bag" {
  tab = open_case("{two_lost} / 10:00 count BAG3 1 York", missing: ["P1", "P2"])
  tab.click("Searched York")
  tab.click("Edit scans")
  tab.type("Scans", two_bags.replace(" / ", "\n"))
  tab.click("Save")
  expect not tab.is_checked("Searched York")
}
