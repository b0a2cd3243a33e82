// What the page says when something is really scanned away from its container.
import test_tabs { BrowserTab, css }
import ./helpers { list_of, open_case, open_with, outline_of, place_names, seen }

with test_tabs

fn reasons(tab: BrowserTab) -> List<Text> { tab.texts(css(".place li")) }

fn clue(tab: BrowserTab) -> List<Text> { tab.texts(css(".parting h4, .parting .stop > *")) }

fn marked(tab: BrowserTab) -> Text? { tab.attribute(css(".lane .gap"), "style") }

const bag_at_hull = """
  06:00 pack P1 BAG1 Leeds
  06:30 pack BAG1 TRUCK1 Leeds
  09:00 seen TRUCK1 Bristol
  10:00 seen BAG1 Hull
  12:00 seen TRUCK1 Exeter
  """

const parcel_at_hull = "08:00 pack P1 BAG1 Leeds\n09:00 seen BAG1 York\n10:00 seen P1 Hull"

test "a bag that turns up at the wrong depot is searched for there first" {
  tab = open_with(bag_at_hull, missing: ["P1"])
  expect place_names(tab) == ["Hull", "Exeter", "Leeds"]
  expect clue(tab)
    == ["BAG1 strayed from TRUCK1", "Bristol", "TRUCK1 scanned 09:00", "Hull", "BAG1 scanned 10:00"]
  tab.click("Copy the list")
  expect tab.copied() == """
    Places to search

    1. Hull
       P1: look in BAG1, really scanned here at 10:00, away from TRUCK1.

    2. Exeter
       P1: BAG1 may still be in TRUCK1, assumed here at 12:00.

    3. Leeds
       P1: last really scanned here, at 06:00.

    """
  expect reasons(tab)[0] == "P1: look in BAG1, really scanned here at 10:00, away from TRUCK1."
}

test "a bag that has strayed stays in its truck in the outline" {
  tab = open_with(bag_at_hull, missing: ["P1"])
  expect outline_of(tab) == "Exeter .TRUCK1 ..BAG1 ...P1"
  expect seen(tab, "BAG1").starts_with("Assumed") and seen(tab, "P1").starts_with("Assumed")
}

test "a parcel that's scanned away from its bag is searched for there first" {
  tab = open_with(parcel_at_hull, missing: ["P1"])
  expect place_names(tab) == ["Hull"]
  expect tab.texts(css(".oddities p"))
    == ["P1 scanned at Hull, but it should have been in BAG1, last seen at York."]
}

test "a parcel isn't said to have been with its bag where it strayed" {
  tab = open_with("{parcel_at_hull}\n11:00 empty BAG1 York", missing: ["P1"])
  expect clue(tab)
    == ["P1 strayed from BAG1", "York", "BAG1 scanned 09:00", "Hull", "P1 scanned 10:00"]
  expect place_names(tab) == ["Hull", "York"]
  expect reasons(tab)
    == ["P1: really scanned here at 10:00, away from BAG1.", "P1: didn't turn up in BAG1 at 11:00."]
  expect marked(tab) == "left: 66.6667%; width: 0%;"
}

test "the clue says when the container's place was only assumed" {
  tab = open_with(bag_at_hull.replace("seen BAG1", "seen P1"), missing: ["P1"])
  expect clue(tab)
    == ["P1 strayed from BAG1", "Bristol", "BAG1 assumed 09:00", "Hull", "P1 scanned 10:00"]
}

test "a bag that's scanned just ahead of its truck hasn't strayed" {
  log = """
    06:00 pack P1 BAG1 Leeds
    06:30 pack BAG1 TRUCK1 Leeds
    09:00 seen BAG1 Bristol
    09:05 seen TRUCK1 Bristol
    12:00 seen TRUCK1 Exeter
    """
  tab = open_with(log, missing: ["P1"])
  expect place_names(tab) == ["Exeter", "Leeds"] and clue(tab)[0] == "The trail ends with TRUCK1"
}

test "a bag that was short before it strayed isn't followed" {
  log = """
    06:00 pack P1 BAG1 Leeds
    06:00 pack P2 BAG1 Leeds
    06:30 pack BAG1 TRUCK1 Leeds
    07:00 count BAG1 1 Leeds
    09:00 seen TRUCK1 Bristol
    10:00 seen BAG1 Hull
    """
  tab = open_with(log, missing: ["P1"])
  expect place_names(tab) == ["Leeds"] and clue(tab)[0] == "P1 parted from BAG1"
}

test "a stray with a long label fits a phone" {
  label = "JD0146000038281234567"
  tab = open_with(parcel_at_hull.replace("P1", label).replace("BAG1", "BAG-{label}"), missing: [
    label,
  ])
  tab.resize(390, 800)
  expect not tab.overflows_horizontally(css(".parting"))
  expect not tab.overflows_horizontally(css(".clues"))
}

test "a strayed bag that's then counted with no place is still searched for where it strayed" {
  tab = open_with("{bag_at_hull}\n10:05 count BAG1 1", missing: ["P1"])
  expect place_names(tab) == ["Hull", "Exeter", "Leeds"]
  expect clue(tab)
    == ["BAG1 strayed from TRUCK1", "Bristol", "TRUCK1 scanned 09:00", "Hull", "BAG1 scanned 10:00"]
}

test "so is one whose truck was found empty in between" {
  tab = open_with("{bag_at_hull}\n12:10 empty TRUCK1 Exeter\n13:00 count BAG1 1", missing: ["P1"])
  expect reasons(tab) == [
    "P1: look in BAG1, really scanned here at 10:00, away from TRUCK1.",
    "P1: BAG1 didn't turn up in TRUCK1 at 12:10.",
    "P1: last really scanned here, at 06:00.",
  ]
}

test "a lane marks the scan at which its parcel's bag strayed, and no dot hides the mark" {
  tab = open_with("{bag_at_hull}\n10:05 count BAG1 1", missing: ["P1"])

  // 10:00 is the fourth of six moments.
  expect marked(tab) == "left: 60%; width: 0%;"
  (mark, dot) = (tab.bounding_box(css(".lane .gap")), tab.bounding_box(css(".lane .dot.direct")))
  expect mark.width > dot.width
}

const parcel_at_derby = """
  06:00 pack P1 BAG1 Leeds
  06:30 pack BAG1 TRUCK1 Leeds
  09:00 seen TRUCK1 Bristol
  10:00 seen BAG1 Hull
  11:00 seen TRUCK1 Derby
  11:05 seen P1 Derby
  """

test "a parcel that's scanned after its bag strayed is searched for from that scan" {
  tab = open_with(parcel_at_derby, missing: ["P1"])
  expect place_names(tab) == ["Derby"] and clue(tab)[0] == "BAG1 strayed from TRUCK1"
  expect reasons(tab) == ["P1: really scanned here at 11:05, later than BAG1."]
}

test "the bag's other parcel is still searched for where the bag strayed" {
  tab = open_with("06:00 pack P2 BAG1 Leeds\n{parcel_at_derby}", missing: ["P1", "P2"])
  expect place_names(tab) == ["Hull", "Derby", "Leeds"]
  expect tab.texts(css(".places > li:first-child li"))
    == ["P2: look in BAG1, really scanned here at 10:00, away from TRUCK1."]
}

test "a lane's mark isn't cut off when the stray is the last scan" {
  tab = open_with(parcel_at_hull, missing: ["P1"])
  (mark, chart) = (tab.bounding_box(css(".lane .gap")), tab.bounding_box(css(".chart")))
  expect mark.x + mark.width <= chart.x + chart.width
}

test "a strayed cage may still be in its truck, where that was last seen" {
  log = """
    06:00 pack P1 BAG1 Leeds
    06:10 pack BAG1 CAGE1 Leeds
    06:30 pack CAGE1 TRUCK1 Leeds
    09:00 seen TRUCK1 Bristol
    10:00 seen CAGE1 Hull
    12:00 seen TRUCK1 Exeter
    """
  tab = open_with(log, missing: ["P1"])
  expect place_names(tab) == ["Hull", "Exeter", "Leeds"]
  expect reasons(tab)[1] == "P1: CAGE1 may still be in TRUCK1, assumed here at 12:00."
}

test "a cage's later stray is listed, but doesn't take over from its bag's that's been overtaken" {
  log = """
    06:00 pack P1 BAG1 Leeds
    06:10 pack BAG1 CAGE1 Leeds
    06:30 pack CAGE1 TRUCK1 Leeds
    09:00 seen TRUCK1 Bristol
    10:00 seen BAG1 Hull
    10:30 seen TRUCK1 Derby
    11:00 seen P1 Derby
    12:00 seen CAGE1 York
    13:00 seen TRUCK1 Exeter
    """
  tab = open_with(log, missing: ["P1"])
  expect clue(tab)[0] == "BAG1 strayed from CAGE1" and list_of(tab) == "Derby 5, York 4, Exeter 4"
}

const bag_at_derby = """
  06:00 pack P1 BAG1 Leeds
  06:30 pack BAG1 TRUCK1 Leeds
  09:00 seen TRUCK1 Bristol
  10:00 seen P1 Hull
  11:00 seen BAG1 Derby
  """

test "a bag that strays after its parcel did is listed where it was really scanned" {
  (later, expected) =
    each(("12:00 seen TRUCK1 Exeter", "Hull 12, Derby 4, Exeter 4"), ("", "Hull 12, Derby 4"))
  tab = open_with("{bag_at_derby}\n{later}", missing: ["P1"])
  expect list_of(tab) == expected and clue(tab)[0] == "P1 strayed from BAG1"
  expect reasons(tab)[1] == "P1: look in BAG1, really scanned here at 11:00, away from TRUCK1."
}

test "but not if a count shows the parcel to have left it" {
  lines = "06:00 pack P2 BAG1 Leeds\n10:30 count BAG1 1 Bristol\n12:00 seen TRUCK1 Exeter"
  tab = open_with("{bag_at_derby}\n{lines}", missing: ["P1"])
  expect list_of(tab) == "Hull 12, Bristol 3"
}

test "a bag's and a cage's later strays are both listed, unless the bag's overtakes the cage's" {
  start = "06:00 pack P1 BAG1 Leeds / 06:10 pack BAG1 CAGE1 Leeds / 06:20 pack CAGE1 TRUCK1 Leeds"
  truck = "09:00 seen TRUCK1 Bristol / 13:00 seen TRUCK1 Exeter"
  (time, expected) =
    each(("11:00", "Hull 12, Derby 4, York 4, Exeter 4"), ("12:30", "Hull 12, Derby 4, Exeter 4"))
  strays = "10:00 seen P1 Hull / {time} seen BAG1 Derby / 12:00 seen CAGE1 York"
  expect list_of(open_case("{start} / {strays} / {truck}")) == expected
}
