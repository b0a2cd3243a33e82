// The ordered list of places to search.
import ./leads { Lead, stands_for, strongest }

pub data Place { name: Text, leads: List<Lead>, points: Int, is_searched: Bool }

spec fn belongs_before(first: Place, second: Place) -> Bool {
  if first.is_searched == second.is_searched {
    first.points >= second.points
  } else {
    second.is_searched
  }
}

pub fn places_to_search(all: [Lead], searched: [Text]) -> List<Place> {
  // No lead is lost.
  claim every lead in all {
    any place in result { place.name == lead.place() }
  }

  claim every lead in all {
    any place in result {
      any kept in place.leads { stands_for(kept, lead) }
    }
  }

  // None is invented, no place is listed twice or for nothing, and a parcel counts once at each.
  claim result.all_distinct(place => place.name)
  claim every place in result {
    not place.leads.is_empty()
      and place.leads.all_distinct(lead => lead.parcel)
      and every lead in place.leads { all.has(lead) and lead.place() == place.name }
  }

  claim every place in result {
    place.leads == strongest(all).filter(lead => lead.place() == place.name)
      and place.points == place.leads.sum(lead => lead.reason.why.points)
      and place.is_searched == searched.has(place.name)
  }

  claim every index in 1..result.size { belongs_before(result[index - 1], result[index]) }

  best = strongest(all)
  names = Set.of(best.map(lead => lead.place())).keys()
  prove every name in names {
    best.filter(lead => lead.place() == name).all_distinct(lead => lead.parcel)
  } by {
    has_each_parcel_once(best, name)
  }

  var places = names.map(name => place_named(name, best, searched))
  places.sort_by(place => (place.is_searched, -place.points))
  places
}

fn place_named(name: Str, all: [Lead], searched: [Text]) -> Place {
  here = all.filter(lead => lead.place() == name)
  Place {
    name,
    leads: here,
    points: here.sum(lead => lead.reason.why.points),
    is_searched: searched.has(name),
  }
}

proof fn has_each_parcel_once(best: [Lead], name: Str) {
  require best.all_distinct(lead => (lead.place(), lead.parcel))
  claim best.filter(lead => lead.place() == name).all_distinct(lead => lead.parcel)

  if best.size > 0 { has_each_parcel_once(best[..best.size - 1], name) }
}
