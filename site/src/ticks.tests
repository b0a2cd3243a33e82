// A place that's shown as searched never hides a parcel or a theory that it wasn't ticked for.
import random
import test_tabs { BrowserTab, css, open_blank_tab, open_tab }
import ./helpers { list_of, open_with, place_names, row_of, save, saved }
import ./rules/examples { named }
import ./rules/inquiry { Inquiry }
import ./rules/reading
import ./rules/theories { Theory }

with test_tabs

const log = "06:00 seen P1 York\n06:00 seen P2 York\n06:00 seen P3 Hull"

fn add_missing(tab: BrowserTab, label: Str) { tab.paste(css(".picker input"), "{label},") }

test "a ticked place that gains a parcel is unticked, until it's ticked again" {
  tab = open_with(log, missing: ["P1", "P3"])
  tab.click("Searched York")
  expect list_of(tab) == "Hull 8, York searched"
  add_missing(tab, "P2")
  for _ in 0..2 {
    expect list_of(tab) == "York 16, Hull 8"
    expect tab.texts(css(".places > li:first-child :is(p, li)")) == [
      "Already searched for P1. There's more to look for now.",
      "P1 and P2: last scanned here at 06:00, outside any container.",
    ]
    tab.reload()
  }

  tab.click("Searched York")
  expect list_of(tab) == "Hull 8, York searched" and tab.count(css(".place p")) == 0
}

test "the copied list says the same of a place that has gained a parcel" {
  tab = open_with(log, missing: ["P1", "P3"])
  tab.click("Searched York")
  tab.click("Searched Hull")
  add_missing(tab, "P2")
  tab.click("Copy the list")
  expect tab.copied() == """
    Places to search

    1. York
       Already searched for P1. There's more to look for now.
       P1, P2: last scanned here at 06:00, outside any container.

    2. Hull (searched)
       P3: last scanned here at 06:00, outside any container.

    """
}

test "a ticked place that gains a theory is unticked" {
  bag = "06:00 seen BAG1 York\n06:30 seen BAG1 York\n07:00 count BAG1 1 York"
  tab = open_with("{log}\n{bag}", missing: ["P1", "P3"])
  tab.click("Searched York")

  // The tick covers the suggestion from 06:00, and this is another theory.
  tab.type("Moment", "1")
  tab.drag(row_of("P1"), row_of("BAG1"))
  expect list_of(tab) == "York 20, Hull 8"
  expect tab.is_visible("P1: look in BAG1, on a theory that later scans support.")
}

test "a parcel that's added in one tab unticks a place that was ticked in another" {
  tab = open_with(log, missing: ["P1", "P3"])
  other = open_tab("/")
  tab.click("Searched York")
  add_missing(other, "P2")
  expect list_of(tab) == "York 16, Hull 8" and list_of(other) == "York 16, Hull 8"
}

// Opens an inquiry as it was saved when a tick was only a place's name, with York ticked.
fn open_old(scans: Str, missing: Str, theories: Str = "") -> BrowserTab {
  tab = open_blank_tab()
  fields = `"log":"LOG","missing":[MISSING],"theories":[THEORIES],"searched":["York"]`
    .replace("LOG", scans.replace("\n", `\n`))
    .replace("MISSING", missing)
    .replace("THEORIES", theories)
  tab.store(:local, "inquiry", "\{{fields}}")
  tab.visit("/")
  tab
}

test "an old tick covers the parcels that were saved with it, and none that's added later" {
  tab = open_old("{log}\n06:00 seen P4 York", `"P1","P2","P3"`)
  expect list_of(tab) == "Hull 8, York searched"
  add_missing(tab, "P4")
  tab.reload()
  expect list_of(tab) == "York 24, Hull 8"
}

test "an old tick covers the theories that were saved with it, and none that's made later" {
  bags = "06:00 seen BAG1 York\n06:00 seen BAG2 York\n07:00 count BAG1 1 York\n07:00 count BAG2 1"
  theory = `{"item":{"kind":"parcel","name":"P1"},"container":{"kind":"bag","name":"BAG1"},"from":"1970-01-01T06:00:00Z"}`
  tab = open_old("{log}\n{bags}", `"P1","P3"`, theories: theory)
  expect list_of(tab) == "Hull 8, York searched" and tab.is_visible("Theories (1)")
  tab.type("Moment", "0")
  tab.drag(row_of("P1"), row_of("BAG2"))
  expect list_of(tab) == "York 20, Hull 8"
}

// A count supports each parcel's being in the bag with its number. Two of the bags change towns.
const bags_counted = """
  06:00 seen BAG1 York
  06:00 seen BAG2 York
  06:00 seen BAG3 Hull
  07:00 count BAG1 1 York
  07:00 count BAG2 1 Hull
  07:00 count BAG3 1 York
  """

// Where each parcel was scanned, and where its theory leads.
table Sought | parcel: Str | scanned_at: Str | bag: Str | led_to: Str {
  first      | "P1"        | "York"          | "BAG1"   | "York"
  second     | "P2"        | "York"          | "BAG2"   | "Hull"
  third      | "P3"        | "Hull"          | "BAG3"   | "York"
}

fn Sought.theory(self) -> Theory {
  Theory { item: named(@parcel), container: named(@bag), from: reading.undated.start_of_day() + 6h }
}

// The bags that the list should name for a parcel at a place, by a theory or a suggestion.
fn Sought.bags_at(self, place: Str, inquiry: Inquiry) -> List<Text> {
  if inquiry.theories.has(@theory()) {
    return if @led_to == place { [@bag] } else { [] }
  }

  // Any bag from the parcel's town is suggested, unless a theory has its room.
  free =
    Sought.all.filter(it => it.scanned_at == @scanned_at and not inquiry.theories.has(it.theory()))
  has_rival = free.any(it => it != self and inquiry.missing.has(it.parcel))

  // A rival's 4 points lose to the 8 where its trail ends.
  if has_rival and @scanned_at == place { return [] }
  free.filter(it => it.led_to == place).map(it => Text(it.bag))
}

// The parcels that a place should list, and the theories that it should.
fn listed_at(place: Str, inquiry: Inquiry) -> List<Text> {
  var listed = List<Text>()
  for sought in Sought.all.filter(it => inquiry.missing.has(it.parcel)) {
    bags = sought.bags_at(place, inquiry)
    if not bags.is_empty() or sought.scanned_at == place { listed.push(sought.parcel) }
    listed.extend(bags.map(bag => "{sought.parcel} in {bag}"))
  }

  listed
}

fn toggle<T: Equal + Copy>(edit list: List<T>, value: T) {
  from value

  if list.has(value) { list.retain(other => other != value) } else { list.push(value) }
}

test "whatever is added, removed or ticked, a place is searched just if its tick covers all it lists" {
  set_time_limit(120s)
  tab = open_with("{log}\n{bags_counted}", missing: ["P1"])
  var rng = random.new(1), ticked_for = Map<Text, List<Text>>(), outgrown = 0
  for _ in 0..80 {
    var inquiry = saved(tab)
    (sought, step) = (Sought.all[rng.below(3)], rng.below(3))
    if step == 0 { toggle(edit inquiry.missing, Text(sought.parcel)) }
    if step == 1 { toggle(edit inquiry.theories, sought.theory()) }
    save(tab, inquiry)
    for place in place_names(tab) {
      (listed, box) = (listed_at(place, inquiry), "Searched {place}")
      if step == 2 and place == sought.led_to {
        ticked_for[place] = if tab.is_checked(box) { [] } else { listed }
        tab.click(box)
      }

      covered = ticked_for.get(place) else []
      is_searched = listed.all(label => covered.has(label))
      expect tab.is_checked(box) == is_searched
      if not is_searched and not covered.is_empty() { outgrown += 1 }
    }
  }

  expect outgrown >= 10
}
