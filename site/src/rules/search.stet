// The ordered list of places to search.
import ./leads { Lead }

pub data Place { name: Text, leads: List<Lead>, points: Int, is_searched: Bool }

spec fn belongs_before(first: Place, second: Place) -> Bool {
  if first.is_searched == second.is_searched {
    first.points >= second.points
  } else {
    second.is_searched
  }
}

pub fn places_to_search(all: [Lead], searched: [Text]) -> List<Place> {
  // No lead is lost.
  claim every lead in all {
    any place in result { place.name == lead.place() }
  }

  claim every place in result {
    place.leads == all.filter(lead => lead.place() == place.name)
      and place.points == place.leads.sum(lead => lead.reason.why.points)
      and place.is_searched == searched.has(place.name)
  }

  claim every index in 1..result.size { belongs_before(result[index - 1], result[index]) }

  names = Set.of(all.map(lead => lead.place())).keys()
  var places = names.map(name => place_named(name, all, searched))
  places.sort_by(place => (place.is_searched, -place.points))
  places
}

fn place_named(name: Str, all: [Lead], searched: [Text]) -> Place {
  here = all.filter(lead => lead.place() == name)
  Place {
    name,
    leads: here,
    points: here.sum(lead => lead.reason.why.points),
    is_searched: searched.has(name),
  }
}
