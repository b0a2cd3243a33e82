import test_tabs { BrowserTab, css, open_tab, role, wait }
import ../helpers { open_with, time_shown }

with test_tabs

// Five moments, so each step is a quarter of the width.
const log = """
  07:00 seen VAN1 Hull
  08:00 pack P1 VAN1 Leeds
  09:00 seen VAN1 York
  10:00 empty VAN1 Derby
  11:00 seen VAN1 Hull
  """

fn style_of(tab: BrowserTab, part: Str) -> Text {
  tab.attribute(css(".track {part}"), "style") else ""
}

test "a lane draws each sighting, and the stretch where the parcel parted company" {
  tab = open_with(log, missing: ["P1"])
  expect style_of(tab, ".dot.direct") == "left: 25%;"
  expect style_of(tab, ".dot:not(.direct)") == "left: 50%;"
  expect style_of(tab, ".gap") == "left: 25%; width: 50%;"
  expect style_of(tab, ".playhead") == "left: 100%;"
  expect style_of(tab, ".leg") == "left: 25%; width: 25%;"
  expect tab.texts(css(".track .place")) == ["Leeds", "York"]
  expect style_of(tab, ".place.below") == "left: 50%; max-width: 50%;"
}

test "a lane is only solid between two real scans" {
  tab = open_with("08:00 seen P1 Ripon\n09:00 pack P1 VAN1 Leeds\n10:00 seen VAN1 York", missing: [
    "P1",
  ])
  expect style_of(tab, ".leg.direct") == "left: 0%; width: 50%;"
  expect style_of(tab, ".leg:not(.direct)") == "left: 50%; width: 50%;"
}

test "a click on a lane goes to that moment" {
  tab = open_with(log, missing: ["P1"])
  tab.click(css(".track"))
  expect time_shown(tab) == "09:00"
}

test "parcels that traveled alike share a lane" {
  tab = open_tab("/")
  expect tab.texts(css(".lane button")) == ["P-105 +2", "P-103", "P-120"]
}

test "a shared lane's tooltip names its parcels" {
  tab = open_tab("/")
  tab.hover(css(".lane button", text: "P-105 +2"))
  wait(1s)
  expect tab.texts(role(:tooltip)) == ["P-105, P-106 and P-107"]
}
