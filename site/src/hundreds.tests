// A real day has hundreds of bags, and thousands of theories that could be suggested.
import test_tabs { BrowserTab, css, role }
import ./helpers { choose, list_of, open_with }

with test_tabs

const bags = List.filled_by(440, bag => bag)

fn is_short(bag: Int) -> Bool { bag % 11 < 4 }

fn is_over(bag: Int) -> Bool { bag % 11 == 4 }

// Each of 20 trucks takes 22 bags of 20 parcels to its own depot. A short bag lost its first
// parcel.
fn big_day() -> Text {
  var lines = List<Text>()
  for bag in bags {
    (truck, depot) = ("TRUCK{bag / 22}", "Depot {bag / 22}")
    for parcel in bag * 20..bag * 20 + 20 {
      lines.push("06:{(parcel * 7 % 51).zero_pad(2)} pack P{parcel} BAG{bag} Leeds")
      if not is_over(bag) and not (is_short(bag) and parcel == bag * 20) {
        lines.push("13:30 unpack P{parcel} BAG{bag} {depot}")
      }
    }

    count = if is_short(bag) { 19 } else if is_over(bag) { 21 } else { 20 }
    lines.extend([
      "07:00 pack BAG{bag} {truck} Leeds",
      "12:40 unpack BAG{bag} {truck} {depot}",
      "13:00 count BAG{bag} {count} {depot}",
    ])
  }

  lines.join("\n")
}

fn lost_parcels() -> List<Text> { bags.filter(is_short).map(bag => "P{bag * 20}") }

fn open_big_day() -> BrowserTab { open_with(big_day(), missing: lost_parcels()) }

test "a day of 18,000 scans has 40 cards of 160 rivals, which fit a phone, and lists each bag" {
  set_time_limit(240s)
  tab = open_big_day()
  tab.click("Theories")
  expect tab.texts(css(".suggestion h4"))
    == bags.filter(is_over).map(bag => "160 rivals for BAG{bag}")

  tab.click("Copy the list")
  places = (tab.copied() else "").split_text("\n\n").list()
  for depot in 0..20 {
    reason = "look in BAG{depot * 22 + 4} or BAG{depot * 22 + 15}. That's only suggested"
    listed = places.first_where(it => it.contains(". Depot {depot}\n")) else ""
    expect listed.contains("\n   {lost_parcels().join(", ")}: {reason}")
  }

  tab.resize(390, 800)
  expect tab.count(css(".rivals li")) == 40 * 5
  tab.click("Show all 160 for BAG4")
  expect tab.texts(css(".suggestion:first-of-type .label")) == lost_parcels()
  expect not tab.overflows_horizontally(css("html"))
  expect not tab.overflows_horizontally(css(".suggestion:first-of-type"))

  tab.click("Keep {lost_parcels()[159]} in BAG4")
  expect tab.texts(css(".suggestion h4"))
    == bags.filter(is_over)[1..].map(bag => "159 rivals for BAG{bag}")
}

test "any one of that day's 160 parcels can be chosen on a phone, by scrolling or by typing" {
  set_time_limit(240s)
  tab = open_big_day()
  tab.resize(390, 800)
  tab.click("Places for")
  expect tab.texts(role(:option)) == ["All missing parcels"] + lost_parcels()
  tab.click(role(:option, "P8640"))

  // Its bag was counted short at Depot 19, where a suggestion has more points than that.
  places = list_of(tab).split_text(", ").list().map(it => Text(it))
  expect places[0] == "Leeds 5"
    and places[1..].sorted() == List.filled_by(20, depot => "Depot {depot} 4").sorted()
  expect tab.texts(css(".places b")) == List.filled(21, Text("P8640:"))
  choose(tab, "p20")
  expect tab.texts(css(".places b")) == List.filled(21, Text("P20:"))
  expect not tab.overflows_horizontally(css("html"))
}
