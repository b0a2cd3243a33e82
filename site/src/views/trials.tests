import test_tabs { BrowserTab, css, open_tab, role }
import ../helpers { open_with, outline_of, place_names, row_of, save, saved, seen }
import ../rules/inquiry { Inquiry }
import ../rules/ticks { Tick }

with test_tabs

const log = """
  08:00 pack P1 BAG1 Leeds
  08:00 pack P2 BAG2 Leeds
  09:00 seen BAG1 Hull
  09:00 seen BAG2 York
  10:00 count BAG2 2 York
  """

fn open_at_leeds() -> BrowserTab {
  tab = open_with(log, missing: ["P1"])
  tab.type("Moment", "0")
  tab
}

fn verdicts(tab: BrowserTab) -> List<Text> { tab.texts(css(".trial :is(h4, .verdict)")) }

test "dragging a parcel into another bag tests that against the later scans" {
  tab = open_at_leeds()
  tab.drag(row_of("P1"), row_of("BAG2"))
  expect verdicts(tab) == ["P1 in BAG2", "Supported"]
  expect tab.texts(css(".findings p"))
    == ["10:00 BAG2 counted with 2 inside at York. P1 would explain one too many."]
  expect tab.texts(css(".destination b")) == ["York"]
  tab.click("Later")
  expect outline_of(tab) == "York .BAG2 ..P1 ..P2 Hull .BAG1"
  expect seen(tab, "P1") == "Assumed from BAG2 09:00"
  expect tab.texts(css(".entry.supposed .label")) == ["P1"]
  expect tab.texts(css(".lane.supposed .place")) == ["Leeds", "York"]
}

test "a theory leaves the scans alone, and is kept until it's discarded" {
  tab = open_at_leeds()
  tab.drag(row_of("P1"), row_of("BAG2"))
  expect saved(tab).log == log
  tab.click("Back to the scans")
  expect outline_of(tab) == "Leeds .BAG1 ..P1 .BAG2"
  tab.reload()
  tab.click("Theories (1)")
  tab.click("Show P1 in BAG2 in the outline")
  expect outline_of(tab) == "York .BAG2 ..P1 ..P2 Hull .BAG1"
  tab.click("Discard P1 in BAG2")
  expect outline_of(tab) == "Hull .BAG1 ..P1 York .BAG2"
  expect saved(tab) == Inquiry { log, missing: ["P1"] }
}

test "marking parcels as missing and ticking off places leave the scans alone too" {
  tab = open_with(log, missing: ["P1"])
  tab.click("Searched Hull")
  tab.click(row_of("P1"))
  tab.click(role(:switch, "Missing"))
  tab.paste(css(".picker input"), "P2, P9")
  ticks = [Tick { place: "Hull", parcels: ["P1"], theories: [] }]
  expect saved(tab) == Inquiry { log, missing: ["P2", "P9"], ticks }
}

test "while a theory is shown, the parcel's trail and its lane are still those in the scans" {
  tab = open_at_leeds()
  tab.drag(row_of("P1"), row_of("BAG2"))
  tab.click("Trail")
  expect tab.is_visible("This is the trail in the scans, without your theory.")
  expect tab.texts(css(".stops .where > *")) == ["Leeds", "Scanned", "Hull", "Assumed from BAG1"]
  expect tab.texts(css(".lane:not(.supposed) .place")) == ["Leeds", "Hull"]
}

test "a theory that's made too late can be moved to the first chance" {
  tab = open_tab("/")
  tab.resize(1440, 1000)
  tab.drag(row_of("P-103"), row_of("BAG-14"))
  expect verdicts(tab) == ["P-103 in BAG-14", "Mixed evidence"]
  expect tab.is_visible(
    "At that moment P-103 was last placed at Bristol depot, and BAG-14 at Newcastle depot."
  )
  tab.click("Test from 06:12")
  expect verdicts(tab) == ["P-103 in BAG-14", "Supported"]
  tab.drag(row_of("P-103"), row_of("BAG-13"))
  expect verdicts(tab) == ["P-103 in BAG-13", "Doesn't fit", "P-103 in BAG-14", "Supported"]
}

test "dragging it back shows the scans again, and the same theory isn't listed twice" {
  tab = open_at_leeds()
  tab.drag(row_of("P1"), row_of("BAG2"))
  tab.drag(row_of("P1"), row_of("BAG1"))
  expect tab.is_visible("That's where the scans have P1.") and tab.count(css(".supposed")) == 0
  tab.drag(row_of("P1"), row_of("BAG2"))
  expect verdicts(tab) == ["P1 in BAG2", "Supported"]
}

test "a drop that makes no sense is explained, and makes no theory" {
  tab = open_at_leeds()
  tab.drag(row_of("BAG1"), row_of("BAG2"))
  expect tab.is_visible("A bag doesn't go inside a bag.")
  tab.drag(row_of("P1"), css(".spot"))
  expect tab.is_visible("To test a theory, drop P1 onto a container.")
  expect saved(tab).theories == [] and outline_of(tab) == "Leeds .BAG1 ..P1 .BAG2"
}

test "Escape calls off a drag" {
  tab = open_at_leeds()
  tab.hover(row_of("P1"))
  tab.pointer_down()
  tab.hover(row_of("BAG2"))
  tab.press("escape")
  tab.pointer_up()
  expect saved(tab).theories == []
}

test "a theory can be made without dragging" {
  tab = open_at_leeds()
  tab.click(row_of("P1"))
  tab.type("Suppose it was in", "bag")
  expect tab.texts(role(:option)) == ["BAG2"]
  tab.press("enter")
  expect verdicts(tab) == ["P1 in BAG2", "Supported"]
}

test "a theory is judged again when the scans change, and goes if its bag does" {
  tab = open_at_leeds()
  tab.drag(row_of("P1"), row_of("BAG2"))
  tab.click("Edit scans")
  tab.type("Scans", log.replace("BAG2 2", "BAG2 1"))
  tab.click("Save")
  expect verdicts(tab) == ["P1 in BAG2", "Doesn't fit"]
  tab.click("Edit scans")
  tab.type("Scans", "08:00 pack P1 BAG1 Leeds")
  tab.click("Save")
  expect verdicts(tab) == [] and outline_of(tab) == "Leeds .BAG1 ..P1"
}

test "a bag that's moved takes its parcels into the theory" {
  tab = open_with("08:00 seen VAN1 Leeds\n{log}", missing: ["P1"])
  tab.type("Moment", "0")
  tab.drag(row_of("BAG1"), row_of("VAN1"))
  expect tab.texts(css(".entry.supposed .label")) == ["BAG1", "P1"]
  expect tab.texts(css(".findings p")) == [
    "09:00 BAG1 scanned at Hull. On this theory, it should have been in VAN1, last seen at Leeds.",
  ]
  expect verdicts(tab) == ["BAG1 in VAN1", "Doesn't fit"] and tab.count(css(".destination")) == 0
}

test "a theory that the scans no longer bear on is still listed, until it's discarded" {
  tab = open_at_leeds()
  tab.drag(row_of("P1"), row_of("BAG2"))
  tab.click("Edit scans")
  tab.type("Scans", "2027-01-08\n{log}")
  tab.click("Save")
  expect tab.texts(css(".set-aside h4")) == ["P1 in BAG2"] and verdicts(tab) == []
  tab.click("Discard P1 in BAG2")
  expect saved(tab).theories == [] and tab.count(css(".set-aside")) == 0
}

test "however the scans are edited, each saved theory is listed once" {
  set_time_limit(120s)
  tab = open_at_leeds()
  tab.drag(row_of("P1"), row_of("BAG2"))
  inquiry = saved(tab)
  lines = log.lines()
  for index, line in lines {
    for edited in ["", line.replace(":00", ":30"), "2027-01-08 {line}", "{line}\ncage BAG2"] {
      text = "{lines[..index].join("\n")}\n{edited}\n{lines[index + 1..].join("\n")}"
      save(tab, Inquiry { ..inquiry, log: text })
      expect tab.texts(css("article h4")) == ["P1 in BAG2"] and tab.is_visible("Theories (1)")
    }
  }
}

test "a theory about a bag gives no lead for a parcel that a short count shows to have left it" {
  counted_short = """
    06:00 pack P1 BAG1 Leeds
    06:00 pack P2 BAG1 Leeds
    06:10 seen TRUCK2 Leeds
    06:30 pack BAG1 TRUCK1 Leeds
    07:00 count BAG1 1 Leeds
    10:00 count TRUCK2 1 York
    """
  tab = open_with(counted_short, missing: ["P1"])
  tab.type("Moment", "2")
  tab.drag(row_of("BAG1"), row_of("TRUCK2"))
  expect verdicts(tab) == ["BAG1 in TRUCK2", "Supported"]
  expect place_names(tab) == ["Leeds"]
}

// BAG2 is recorded as empty. Supposes that P1 was in it.
fn suppose_with_count(count: Int, missing: List<Text>) -> BrowserTab {
  start = "06:00 pack P1 BAG1 Leeds\n06:00 seen BAG2 Leeds\n09:00 seen BAG1 Hull"
  tab = open_with("{start}\n10:00 count BAG2 {count} York", missing: missing)
  tab.type("Moment", "0")
  tab.drag(row_of("P1"), row_of("BAG2"))
  tab
}

test "a count that's higher than the missing parcels could make it doesn't support a theory" {
  count = each(19, 2)
  tab = suppose_with_count(count, ["P1"])
  expect verdicts(tab) == ["P1 in BAG2", "Possible"]
  expect place_names(tab) == ["Hull", "York", "Leeds"]
  expect tab.texts(css(".findings p")) == [
    "10:00 BAG2 counted with {count} inside at York. That's {count} too many, with only 1 parcel missing, so it's neither for nor against.",
  ]
}

test "it does once enough parcels are missing, even if no scan mentions them" {
  tab = suppose_with_count(2, ["P1"])
  expect verdicts(tab) == ["P1 in BAG2", "Possible"]
  tab.paste(css(".picker input"), "P9,")
  expect verdicts(tab) == ["P1 in BAG2", "Supported"]
  expect place_names(tab) == ["York", "Hull", "Leeds"]
}

test "the card says so if a count is too high because nothing is missing" {
  tab = suppose_with_count(2, ["P1"])
  tab.click(css(".chip-remove"))
  expect tab.texts(css(".findings p")) == [
    "10:00 BAG2 counted with 2 inside at York. That's 2 too many, with no parcel missing, so it's neither for nor against.",
  ]
}

test "theories that outnumber a count's room are mixed until one goes, and their cards say why" {
  start = "06:00 pack P1 BAG1 Leeds\n06:00 pack P2 BAG2 Leeds\n06:00 seen BAG3 Leeds"
  tab = open_with("{start}\n10:00 count BAG3 1 York", missing: ["P1", "P2"])
  tab.type("Moment", "0")
  tab.drag(row_of("P1"), row_of("BAG3"))
  tab.drag(row_of("P2"), row_of("BAG3"))
  expect verdicts(tab) == ["P2 in BAG3", "Mixed evidence", "P1 in BAG3", "Mixed evidence"]
  expect tab.texts(css(".trial li:has([data-bearing=against]) p")) == List.filled(
    2,
    Text(
      "10:00 BAG3 counted with 1 inside at York. That has room for 1, and your theories put 2 there."
    ),
  )
  tab.click("Discard P2 in BAG3")
  expect verdicts(tab) == ["P1 in BAG3", "Supported"]
}

test "a card names what was unpacked unrecorded, if that took the room" {
  tab = open_with("{log}\n10:05 unpack P7 BAG2 York", missing: ["P1"])
  tab.type("Moment", "0")
  tab.drag(row_of("P1"), row_of("BAG2"))
  expect verdicts(tab) == ["P1 in BAG2", "Mixed evidence"]
  expect tab.texts(css(".findings p")) == [
    "10:00 BAG2 counted with 2 inside at York. P1 would explain one too many.",
    "10:00 BAG2 counted with 2 inside at York. With P7 later unpacked but not recorded inside, that has room for 0, and your theories put 1 there.",
  ]
}
