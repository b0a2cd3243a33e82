import test_tabs { css, wait }
import ../helpers { open_with, time_shown }

with test_tabs

const three_moments =
  "08:00 pack P1 BAG1 Leeds\n08:00 pack P2 BAG1\n09:00 seen BAG1 York\n09:30:15 count BAG1 2"

test "stepping stops at both ends, and says what happened" {
  tab = open_with(three_moments)
  expect time_shown(tab) == "09:30:15" and tab.is_disabled("Later")
  expect tab.texts(css(".headline")) == ["BAG1 counted with 2 inside, probably at York"]
  tab.click("Earlier")
  tab.click("Earlier")
  expect time_shown(tab) == "08:00" and tab.is_disabled("Earlier")
  expect tab.texts(css(".headline")) == ["P1 packed into BAG1 at Leeds, and 1 more scan"]
}

test "playing from the end starts over, and stops by itself" {
  tab = open_with(three_moments)
  tab.click("Play")
  expect time_shown(tab) == "08:00"
  wait(1s)
  expect time_shown(tab) == "09:00"
  wait(1s)
  expect time_shown(tab) == "09:30:15" and tab.is_visible("Play")
}

test "choosing a moment pauses" {
  tab = open_with(three_moments)
  tab.click("Play")
  tab.click("Later")
  wait(5s)
  expect time_shown(tab) == "09:00" and tab.is_visible("Play")
}

test "times have dates once the scans cover several days" {
  tab = open_with("2027-01-31 23:00 seen VAN1 York\n2027-02-01 01:00 seen VAN1 Hull")
  expect time_shown(tab) == "1 Feb 01:00"
}
