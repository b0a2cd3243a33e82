// A parcel is only missing if the clerk has named it or picked it.
import random
import test_tabs { BrowserTab, css }
import ../helpers { list_of, open_with, sample_list, save, saved }
import ../rules/inquiry { Inquiry }
import ../sample

with test_tabs

const box = "Missing parcels"

const look_alikes = """
  06:00 pack P12 BAG1 Leeds
  06:05 pack P1 BAG2 Leeds
  09:00 seen BAG1 York
  09:00 seen BAG2 Hull
  """

test "Enter adds the label that was typed, and not a longer one, however often it's entered" {
  tab = open_with(look_alikes)
  for _ in 0..2 {
    tab.type(box, "P1")
    tab.press("enter")
    expect saved(tab).missing == ["P1"] and list_of(tab) == "Hull 8, Leeds 2"
  }
}

test "Enter after a pasted list adds no other parcel" {
  tab = open_with(sample.inquiry().log)
  tab.click(box)
  tab.paste(box, "P-103, P-105, P-106, P-107, P-120")
  tab.press("enter")
  expect saved(tab).missing == ["P-103", "P-105", "P-106", "P-107", "P-120"]
  expect list_of(tab) == sample_list
}

test "Enter takes an offered label once the arrow keys have moved to it" {
  tab = open_with(look_alikes)
  tab.type(box, "P1")
  tab.press("down")
  tab.press("enter")
  expect saved(tab).missing == ["P12"]
}

test "a label that the arrow keys reached before a paste isn't taken after it" {
  tab = open_with(look_alikes)
  tab.click(box)
  tab.press("down")
  tab.paste(box, "P7, P8")
  tab.press("enter")
  tab.click(box)
  tab.press("enter")
  expect saved(tab).missing == ["P7", "P8"]
}

test "a chip can be corrected in its place, to a label that begins another" {
  tab = open_with(look_alikes, missing: ["P7777777", "P8"])
  tab.click(css(".chip:first-child"))
  expect tab.value(box) == "P7777777"
  tab.type(box, "P1")
  tab.press("enter")
  expect saved(tab).missing == ["P1", "P8"]
}

// Most of these begin another, and P9 is never scanned.
const labels: List<Text> = ["P123", "P12", "P1", "P21", "P2", "P9"]

type Step = enter | type_label | paste_list | arrow_to | arrow_past | click_offer | remove_chip

// Takes the step, and changes `named` to what the clerk has then asked for.
fn Step.take_in(self, tab: BrowserTab, label: Str, edit named: Set<Text>) {
  offer = css("[role=option]", text: label)
  match self {
    :enter => {
      tab.click(box)
      tab.press("enter")
    }
    :type_label => {
      tab.type(box, label.lower_ascii())
      tab.press("enter")
      named.add(label)
    }
    :paste_list => {
      tab.paste(box, "P8, {label}")
      tab.press("enter")
      named.add("P8")
      named.add(label)
    }
    :arrow_to => {
      tab.click(box)
      tab.press("down")
      active = tab.texts(css("[role=option][aria-selected=true]"))
      tab.press("enter")
      for picked in active.filter(it => labels.has(it)) { named.add(picked) }
    }
    :arrow_past => {
      tab.click(box)
      tab.press("down")
      next: Step = if named.size % 2 == 0 { :type_label } else { :paste_list }
      next.take_in(tab, label, edit named)
    }
    :click_offer => {
      tab.click(box)
      if tab.count(offer) == 0 { return }
      tab.click(offer)
      named.add(label)
    }
    :remove_chip => {
      if tab.count(css(".chip")) == 0 { return }
      _ = named.swap_remove(tab.texts(css(".chip"))[0].words().list()[0])
      tab.click(css(".chip:first-child .chip-remove"))
    }
  }
}

test "whatever the clerk does, the saved missing parcels are those that were named or picked" {
  set_time_limit(240s)
  tab = open_with(labels[..5].map(label => "06:00 seen {label} Leeds").join("\n"))
  var rng = random.new(1), named = Set<Text>()
  for _ in 0..150 {
    step = if named.size > 3 { Step.remove_chip } else { Step.all[rng.below(Step.all.size)] }
    step.take_in(tab, labels[rng.below(labels.size)], edit named)
    expect saved(tab).missing.sorted() == named.keys().sorted()
  }
}

// What the box shows can differ from what's saved, by the scans or by another tab's change.
test "a change in the box is to that parcel alone, whichever others the box doesn't show" {
  set_time_limit(120s)
  scans = labels.map(label => "06:00 seen {label} Leeds").join("\n")
  tab = open_with(scans)
  var rng = random.new(1)
  for _ in 0..40 {
    (shown, kept) = (labels.filter(_ => rng.below(2) == 0), labels.filter(_ => rng.below(2) == 0))
    log = "{scans}\nbag {labels.filter(_ => rng.below(3) == 0).join(" ")}"
    save(tab, Inquiry { log, missing: shown })
    save(tab, Inquiry { log, missing: kept }, is_heard: false)
    var named = Set.of(kept)
    step: Step = if rng.below(2) == 0 { :type_label } else { :remove_chip }
    step.take_in(tab, "P7", edit named)
    expect saved(tab).missing.sorted() == named.keys().sorted()
  }
}
