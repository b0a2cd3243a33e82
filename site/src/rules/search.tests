import ./examples { named, scans_in }
import ./inquiry { Inquiry }
import ./leads { Reason, Why }
import ./theories { Theory }

fn lead_to(place: Str, parcel: Str, why: Why, bag: Str? = none) -> Lead {
  scan = scans_in("06:00 seen BAG1 {place}")[0]
  theories: List<Theory> = if bag is some(label) {
    [Theory { item: named("BAG1"), container: named(label), from: scan.time }]
  } else {
    []
  }

  Lead { parcel: named(parcel), reason: Reason { why, item: named(parcel), scan, theories } }
}

// The list for one parcel, or the whole list.
fn list_for(parcel: Item?, all: [Lead], ticks: [Tick]) -> List<Place> {
  whole = places_to_search(all, ticks)
  if parcel is some(chosen) { places_for(chosen, whole, ticks) } else { whole }
}

fn described(places: [Place]) -> Text {
  places
    .map(it => "{it.name} {it.points}{if it.is_searched { " searched" } else { "" }}")
    .join(", ")
}

fn mark(edit saved: Inquiry, all: [Lead], parcel: Item?, name: Str, is_searched: Bool = true) {
  place = list_for(parcel, all, saved.ticks).first_where(it => it.name == name)
  saved.mark_searched(place else panic("it's listed"), parcel, is_searched)
}

fn two_parcels() -> List<Lead> {
  [
    lead_to("Hull", "P1", :passed_through),
    lead_to("York", "P1", :passed_through),
    lead_to("Leeds", "P1", :first_missed),
    lead_to("York", "P2", :trail_ends),
    lead_to("Derby", "P2", :last_together),
  ]
}

test "one parcel's places go by its own points, and ties keep the whole list's order" {
  expect described(list_for(none, two_parcels(), [])) == "York 9, Derby 5, Leeds 3, Hull 1"
  expect described(list_for(named("P1"), two_parcels(), [])) == "Leeds 3, York 1, Hull 1"
  expect list_for(named("P3"), two_parcels(), []) == []
}

test "a place that's ticked for one parcel is searched for all once it's ticked for the others" {
  var saved = Inquiry {}
  all = two_parcels()
  mark(edit saved, all, named("P2"), "York")
  expect described(list_for(named("P2"), all, saved.ticks)) == "Derby 5, York 8 searched"
  expect list_for(none, all, saved.ticks)[0].searched_for == ["P2"]
  expect list_for(named("P1"), all, saved.ticks) == list_for(named("P1"), all, [])
  mark(edit saved, all, named("P1"), "York")
  expect described(list_for(none, all, saved.ticks)) == "Derby 5, Leeds 3, Hull 1, York 9 searched"
}

test "a theory that's been searched for one parcel isn't taken as searched for another" {
  var saved = Inquiry {}
  mark(edit saved, two_parcels(), none, "York")
  all = two_parcels() + ["P1", "P2"].map(it => lead_to("York", it, :supported_theory, bag: "CAGE1"))
  mark(edit saved, all, named("P1"), "York")
  expect described(list_for(named("P2"), all, saved.ticks)) == "York 20, Derby 5"
  expect list_for(named("P2"), all, saved.ticks)[0].searched_for == ["P2"]
}

type Pick = Int where 0 <= it < 3

// A step ticks or unticks a place, in the whole list or one parcel's, or it adds a lead.
data Move { verb: Pick, place: Pick, parcel: Pick, is_whole: Bool, why: Why, cage: Pick }

test "whatever is ticked in whichever list, each list is what a slow model has" (
  moves: List<Move>,
) {
  var saved = Inquiry {}, all = two_parcels()

  // The theories that each place listed when it was last ticked for each parcel.
  var looked = Map<(Text, Item), List<Theory>>()
  for move in moves {
    (name, parcel) = (["York", "Hull", "Leeds"][move.place], named("P{move.parcel + 1}"))
    chosen: Item? = if move.is_whole { none } else { parcel }
    if move.verb == 0 {
      cage: Text? = if move.cage == 0 { none } else { "CAGE{move.cage}" }
      all.push(lead_to(name, parcel.name, move.why, bag: cage))
    } else if list_for(chosen, all, saved.ticks).first_where(it => it.name == name) is some(place) {
      looked.retain((key, _) => key.0 != name or (chosen is not none and key.1 != parcel))
      if move.verb == 1 {
        for lead in place.leads {
          looked[(name, lead.parcel)] = place.leads.flat_map(it => it.reason.theories)
        }
      }

      saved.mark_searched(place, chosen, move.verb == 1)
    }

    whole = places_to_search(all, saved.ticks)
    for place in whole {
      expect place.is_searched == place.leads.all(lead => was_looked_for(lead, looked))
    }

    shown = places_for(parcel, whole, saved.ticks)
    expect shown == slow_places_for(parcel, whole, looked)
  }
}

fn was_looked_for(lead: Lead, looked: Map<(Text, Item), List<Theory>>) -> Bool {
  looked.get((lead.place(), lead.parcel)) is some(seen)
    and lead.reason.theories.all(theory => seen.has(theory))
}

fn slow_places_for(
  parcel: Item,
  whole: [Place],
  looked: Map<(Text, Item), List<Theory>>,
) -> List<Place> {
  own = whole.flat_map(place => place.leads).filter(lead => lead.parcel == parcel)
  var found = List<Place>()
  for is_searched in [false, true] {
    for points in reverse 0..=20 {
      for lead in own {
        if lead.reason.why.points != points or was_looked_for(lead, looked) != is_searched {
          continue
        }

        name = lead.place()
        searched_for: List<Text> = if looked.has((name, parcel)) { [parcel.name] } else { [] }
        found.push(Place { name, leads: [lead], points, is_searched, searched_for })
      }
    }
  }

  found
}
