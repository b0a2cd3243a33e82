import test_tabs { css, open_tab, role, wait }
import ./helpers { list_of, open_with, place_names, row_of }

with test_tabs

test "the example in README.md runs as it's shown there" {
  log = """
    2027-01-08
    06:05 pack P-1 into BAG-1 at Leeds
    06:10 seen BAG-2 at Leeds
    06:40 pack BAG-1 into TRUCK-7
    09:30 seen TRUCK-7 at Derby
    09:40 unpack BAG-1 from TRUCK-7 at Derby
    09:45 empty BAG-1 at Derby
    10:00 count BAG-2 1 at York
    """
  tab = open_tab("/")
  tab.click("Paste new scans")
  tab.paste("Scans", log)
  tab.click("Start a new inquiry")
  tab.type("Missing parcels", "P-1")
  tab.press("enter")
  expect list_of(tab) == "York 9, Leeds 5, Derby 3"
  expect tab.texts(css(".place li")) == [
    "P-1: look in BAG-2. That's only suggested, by a count that's too high.",
    "P-1: last known to be in BAG-1 here, at 06:05.",
    "P-1: didn't turn up in BAG-1 at 09:45.",
  ]

  tab.click("Theories")
  tab.click("Keep P-1 in BAG-2")
  expect list_of(tab) == "York 20, Leeds 5, Derby 3"
}

test "the page fits a phone, and still says what's assumed" {
  tab = open_tab("/")
  tab.resize(390, 800)
  expect not tab.overflows_horizontally(css("html"))
  expect not tab.overflows_horizontally(css(".nesting"))
  expect tab.texts(css("[data-label='P-103'] .tag")) == ["Assumed"]
}

test "a long label never pushes the word Assumed out of its row" {
  log = "2027-01-08 22:00 pack JD0146000038281234567 BAG1\n22:10 pack BAG1 VAN1\n2027-01-09 03:00 seen VAN1 York"
  tab = open_with(log, missing: ["JD0146000038281234567"])
  tab.resize(390, 800)
  expect not tab.overflows_horizontally(css(".entry.missing"))
  expect not tab.overflows_horizontally(css("html"))
}

test "no run of clicks and typing breaks the page" {
  set_time_limit(120s)
  tab = open_tab("/")
  tab.run_random_steps(80)
}

// Each of 2,000 parcels goes by bag, cage and truck from Leeds to a depot, and every 50th is lost.
fn busy_day() -> Text {
  var lines = List<Text>()
  for bag in 0..100 {
    (minute, cage, truck) = ((bag % 60).zero_pad(2), "CAGE{bag / 5}", "TRUCK{bag / 25}")
    for parcel in bag * 20..bag * 20 + 20 {
      second = (parcel % 20).zero_pad(2)
      lines.push("0{4 + bag / 60}:{minute}:{second} pack P{parcel} BAG{bag} Leeds")
      if parcel % 50 != 0 {
        lines.push("{14 + bag / 60}:{minute}:{second} unpack P{parcel} BAG{bag}")
      }
    }

    lines.extend([
      "06:{minute} pack BAG{bag} {cage}",
      "07:00 pack {cage} {truck}",
      "11:00 seen {truck} Depot {bag / 25}",
      "12:00 unpack {cage} {truck}",
      "13:{minute} unpack BAG{bag} {cage}",
      "16:{minute} empty BAG{bag}",
    ])
  }

  lines.join("\n")
}

test "a day of 4,000 scans can be browsed and theorized about" {
  set_time_limit(120s)
  tab = open_with(busy_day(), missing: List.filled_by(40, index => "P{index * 50}"))
  expect place_names(tab) == ["Leeds", "Depot 0", "Depot 1", "Depot 2", "Depot 3"]
  for _ in 0..5 { tab.click("Earlier") }
  tab.click(css(".lane button", text: "P50"))
  tab.type("Suppose it was in", "BAG99")
  tab.press("enter")
  expect tab.texts(css(".verdict")) == ["Doesn't fit"]
}

test "the keyboard can find out a place's points, and which parcels shared a container" {
  tab = open_tab("/")
  tab.press_in("Searched Derby cross-dock", "tab")
  wait(1s)
  expect tab.texts(role(:tooltip)) == ["17 points"]
  tab.press_in(css(".shared li:first-child button"), "shift+tab")
  wait(1s)
  expect tab.texts(role(:tooltip)) == ["P-105, P-106 and P-107"]
}

// A row's place note is left out. Its tooltip only repeats it, and the trail has it in full.
test "everything with a tooltip can take the focus" {
  set_time_limit(120s)
  tab = open_tab("/")
  tab.resize(1440, 1100)
  tab.drag(row_of("P-103"), row_of("BAG-13"))
  for panel in ["Clues", "Trail", "Theories (1)", "All scans"] {
    tab.click(panel)
    expect tab.count(css("[data-tip]")) > 0
    expect tab.count(css("[data-tip]:not(button, input, [tabindex='0'], .elsewhere)")) == 0
  }
}
