// A parcel is only missing if the clerk has named it or picked it.
import test_tabs
import ../helpers { list_of, open_with, sample_list, saved_missing }
import ../sample

with test_tabs

const box = "Missing parcels"

const look_alikes = """
  06:00 pack P12 BAG1 Leeds
  06:05 pack P1 BAG2 Leeds
  09:00 seen BAG1 York
  09:00 seen BAG2 Hull
  """

test "Enter adds the label that was typed, and not a longer one, however often it's entered" {
  tab = open_with(look_alikes)
  for _ in 0..2 {
    tab.type(box, "P1")
    tab.press("enter")
    expect saved_missing(tab) == ["P1"] and list_of(tab) == "Hull 8, Leeds 2"
  }
}

test "Enter after a pasted list adds no other parcel" {
  tab = open_with(sample.inquiry().log)
  tab.click(box)
  tab.paste(box, "P-103, P-105, P-106, P-107, P-120")
  tab.press("enter")
  expect saved_missing(tab) == ["P-103", "P-105", "P-106", "P-107", "P-120"]
  expect list_of(tab) == sample_list
}

test "Enter takes an offered label once the arrow keys have moved to it" {
  tab = open_with(look_alikes)
  tab.type(box, "P1")
  tab.press("down")
  tab.press("enter")
  expect saved_missing(tab) == ["P12"]
}

test "a label that the arrow keys reached before a paste isn't taken after it" {
  tab = open_with(look_alikes)
  tab.click(box)
  tab.press("down")
  tab.paste(box, "P7, P8")
  tab.press("enter")
  expect saved_missing(tab) == ["P7", "P8"]
}
