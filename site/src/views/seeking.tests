import test_tabs { BrowserTab, css, open_tab, role }
import ../helpers { choose, list_of, open_with, sample_list, saved_json }

with test_tabs

const all = "All missing parcels"

fn choice(tab: BrowserTab) -> Text? { tab.attribute("Places for", "placeholder") }

test "one parcel's list names no other, and follows a suggestion that's kept" {
  tab = open_tab("/")
  choose(tab, "P-103")
  rest = "Leeds hub 5, Bristol depot 3, Derby cross-dock 1, Worcester yard 1, Sheffield gate 1"
  expect list_of(tab) == "Newcastle depot 9, {rest}"
  expect tab.texts(css(".places .rank")) == ["1", "2", "3", "4", "5", "6"]
  expect tab.texts(css(".places b")) == List.filled(6, Text("P-103:"))
  expect tab.name_of(css(".places > li:last-child .strength")) == "1 point"
  tab.click("Theories")
  tab.click("Keep P-103 in BAG-14")
  expect choice(tab) == "P-103" and list_of(tab) == "Newcastle depot 20, {rest}"
}

test "choosing all again brings back the whole list" {
  tab = open_tab("/")
  choose(tab, "p-120")
  expect list_of(tab)
    == "Leeds hub 5, Exeter garage 4, Bristol depot 3, Derby cross-dock 1, Worcester yard 1, Sheffield gate 1"
  if each(true, false) {
    tab.click("Show all")
  } else {
    tab.click("Places for")
    tab.click(role(:option, all))
  }

  expect choice(tab) == all and list_of(tab) == sample_list
}

test "the copied list is the one that's shown" {
  tab = open_tab("/")
  choose(tab, "P-105")
  tab.click("Copy the list")
  expect tab.copied() == """
    Places to search for P-105

    1. Derby cross-dock
       P-105: BAG-12 last known to be in CAGE-3 here, at 09:58.

    2. Bristol depot
       P-105: BAG-12 didn't turn up in CAGE-3 at 13:38.

    3. Leeds hub
       P-105: last really scanned here, at 06:20.

    4. Worcester yard
       P-105: assumed to have passed through at 11:40.

    """
}

test "a tick in one parcel's list carries over to the whole list, and outlasts the choice" {
  tab = open_tab("/")
  choose(tab, "P-103")
  tab.click("Searched Newcastle depot")
  expect list_of(tab).ends_with("Sheffield gate 1, Newcastle depot searched")
  tab.click("Show all")
  ticked = "{sample_list.replace("Newcastle depot 9, ", "")}, Newcastle depot searched"
  expect list_of(tab) == ticked
  choose(tab, "P-103")
  tab.reload()
  expect choice(tab) == all and list_of(tab) == ticked
}

test "a tick in the whole list carries over to one parcel's, where it's undone for that alone" {
  tab = open_tab("/")
  tab.click("Searched Leeds hub")
  choose(tab, "P-120")
  expect list_of(tab)
    == "Exeter garage 4, Bristol depot 3, Derby cross-dock 1, Worcester yard 1, Sheffield gate 1, Leeds hub searched"
  tab.click("Searched Leeds hub")
  expect list_of(tab).starts_with("Leeds hub 5") and tab.count(css(".earlier")) == 0
  choose(tab, "P-103")
  expect list_of(tab).ends_with("Leeds hub searched")
}

test "two tabs can each tick a place for their own parcel, and it's searched once both have" {
  (first, second, whole) = (open_tab("/"), open_tab("/"), open_tab("/"))
  choose(first, "P-103")
  choose(second, "P-120")
  first.click("Searched Sheffield gate")
  expect not second.is_checked("Searched Sheffield gate") and second.count(css(".earlier")) == 0
  expect list_of(whole) == sample_list
  expect whole.texts(css(".earlier"))
    == ["Already searched for P-103. There's more to look for now."]
  second.click("Searched Sheffield gate")
  expect [first, second, whole].all(tab => tab.is_checked("Searched Sheffield gate"))
}

test "a parcel that no scan mentions has no places, and isn't chosen again once it's removed" {
  tab = open_tab("/")
  editing = if each(true, false) { tab } else { open_tab("/") }
  editing.paste(css(".picker input"), "P-999,")
  choose(tab, "P-999")
  expect list_of(tab) == "" and tab.is_disabled("Copy the list")
  expect tab.texts(css(".result .hint")) == ["No scan mentions P-999, so there's no place to list."]
  editing.click("Remove: P-999")
  expect list_of(tab) == sample_list
  editing.paste(css(".picker input"), "P-999,")
  expect choice(tab) == all and list_of(tab) == sample_list
}

test "the choice outlasts an edit, but not a new inquiry in which the parcel is missing too" {
  tab = open_with("06:00 seen P-103 York", missing: ["P-103"])
  choose(tab, "P-103")
  tab.click("Edit scans")
  tab.type("Scans", "06:00 seen P-103 Hull")
  tab.click("Save")
  expect choice(tab) == "P-103" and list_of(tab) == "Hull 8"
  tab.click("Load the sample")
  tab.click("Replace it")
  expect choice(tab) == all and list_of(tab) == sample_list
}

const rivals = """
  06:00 pack P1 BAG1 Leeds
  06:00 pack P2 BAG2 Leeds
  06:00 seen BAG3 Leeds
  09:00 empty BAG1 Hull
  09:00 empty BAG2 Hull
  10:00 count BAG3 1 York
  """

test "choosing changes nothing that's saved or that's drawn elsewhere, so a rival stays one" {
  tab = open_with(rivals, missing: ["P1", "P2"])
  tab.click(each("Clues", "Theories"))
  others = css("main > :not(.result), .picker")
  (drawn, before) = (tab.texts(others), saved_json(tab))
  choose(tab, "P1")
  expect list_of(tab) == "Leeds 5, York 4, Hull 3"
  expect drawn.size == 4 and tab.texts(others) == drawn and saved_json(tab) == before
  tab.click("Theories")
  expect tab.texts(css(".suggestion :is(h4, .label)")) == ["2 rivals for BAG3", "P1", "P2"]
}

test "typing narrows the choices, with the whole label first, and a miss leaves the choice alone" {
  tab = open_with(rivals, missing: ["P10", "P21", "P1", "P2"])
  tab.type("Places for", "1")
  expect tab.texts(role(:option)) == ["P1", "P10", "P21"]
  choose(tab, "P1")
  choose(tab, "P7")
  expect tab.is_visible("No missing parcel has that label.")
  tab.press("tab")
  expect choice(tab) == "P1" and tab.value("Places for") == ""
}
