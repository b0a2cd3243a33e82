// The ordered list of places to search.
import ./items { Item }
import ./leads { Lead }
import ./ticks { Tick, is_covered }

// `searched_for` has the parcels that its ticks cover, even if it has since gained others.
pub data Place {
  name: Text,
  leads: List<Lead>,
  points: Int,
  is_searched: Bool,
  searched_for: List<Text>,
}

// The tick for all that the place lists now.
pub fn Place.tick(self) -> Tick {
  claim result.place == @name and every lead in @leads { result.covers(lead) }
  claim every label in result.parcels { @leads.any(lead => lead.parcel.name == label) }
  claim every theory in result.theories { @leads.any(lead => lead.reason.theories.has(theory)) }

  Tick {
    place: @name,
    parcels: @leads.map(lead => lead.parcel.name),
    theories: Set.of(@leads.flat_map(lead => lead.reason.theories)).keys(),
  }
}

spec fn belongs_before(first: Place, second: Place) -> Bool {
  if first.is_searched == second.is_searched {
    first.points >= second.points
  } else {
    second.is_searched
  }
}

pub fn places_to_search(all: [Lead], ticks: [Tick]) -> List<Place> {
  // No lead is lost.
  claim every lead in all {
    any place in result { place.name == lead.place() }
  }

  claim every lead in all {
    any place in result {
      any kept in place.leads { stands_for(kept, lead) }
    }
  }

  // None is invented, no place is listed twice or for nothing, and a parcel counts once at each.
  claim result.all_distinct(place => place.name)
  claim every place in result {
    not place.leads.is_empty()
      and place.leads.all_distinct(lead => lead.parcel)
      and every lead in place.leads { all.has(lead) and lead.place() == place.name }
  }

  claim every place in result {
    place.leads == strongest(all).filter(lead => lead.place() == place.name)
      and place.points == place.leads.sum(lead => lead.reason.why.points)
      and place.is_searched == every lead in place.leads { is_covered(ticks, place.name, lead) }
  }

  claim every index in 1..result.size { belongs_before(result[index - 1], result[index]) }

  best = strongest(all)
  names = Set.of(best.map(lead => lead.place())).keys()
  prove every name in names {
    best.filter(lead => lead.place() == name).all_distinct(lead => lead.parcel)
  } by {
    has_each_parcel_once(best, name)
  }

  var places = names.map(name => place_with(name, best.filter(lead => lead.place() == name), ticks))
  places.sort_by(place => (place.is_searched, -place.points))
  places
}

// Whether one lead sends the clerk to the same place for the same parcel, and at least as strongly.
spec fn stands_for(kept: Lead, other: Lead) -> Bool {
  kept.place() == other.place()
    and kept.parcel == other.parcel
    and kept.reason.why.points >= other.reason.why.points
}

// Keeps a parcel's best lead at each place, so that a place doesn't rise just by scanning often.
pub fn strongest(all: [Lead]) -> List<Lead> {
  claim every kept in result { all.has(kept) }
  claim every lead in all {
    any kept in result { stands_for(kept, lead) }
  }

  claim result.all_distinct(kept => (kept.place(), kept.parcel))

  ranked = all.sorted_by(it => -it.reason.why.points)
  var best = Map<(Text, Item), Lead>()
  for index, lead in ranked {
    invariant every key, kept in best { key == (kept.place(), kept.parcel) and all.has(kept) }
    invariant every _, kept in best {
      every later in index..ranked.size {
        kept.reason.why.points >= ranked[later].reason.why.points
      }
    }

    invariant every done in ranked[..index] {
      best.get((done.place(), done.parcel)) is some(kept) and stands_for(kept, done)
    }

    _ = best.get_or_insert((lead.place(), lead.parcel), lead)
  }

  prove every index, kept in best.values() { best.keys()[index] == (kept.place(), kept.parcel) }
  best.values()
}

// Narrows the whole list to one parcel.
pub fn places_for(parcel: Item, whole: [Place], ticks: [Tick]) -> List<Place> {
  // It has every place that lists the parcel, and no other.
  claim every full in whole {
    if full.leads.any(lead => lead.parcel == parcel) {
      any place in result { place.name == full.name }
    }
  }

  claim every place in result {
    not place.leads.is_empty() and any full in whole {
      full.name == place.name and place.leads == full.leads.filter(lead => lead.parcel == parcel)
    }
  }

  claim if whole.all_distinct(place => place.name) { result.all_distinct(place => place.name) }
  claim every place in result {
    place.points == place.leads.sum(lead => lead.reason.why.points)
      and place.is_searched == every lead in place.leads { is_covered(ticks, place.name, lead) }
  }

  claim every index in 1..result.size { belongs_before(result[index - 1], result[index]) }

  var places =
    whole.map(place => place.narrowed(parcel, ticks)).filter(place => not place.leads.is_empty())
  places.sort_by(place => (place.is_searched, -place.points))
  places
}

fn Place.narrowed(self, parcel: Item, ticks: [Tick]) -> Place {
  searched_for = @searched_for.filter(label => label == parcel.name)
  Place { ..place_with(@name, @leads.filter(lead => lead.parcel == parcel), ticks), searched_for }
}

fn place_with(name: Str, here: [Lead], ticks: [Tick]) -> Place {
  Place {
    name,
    leads: here,
    points: here.sum(lead => lead.reason.why.points),
    is_searched: here.all(lead => is_covered(ticks, name, lead)),
    searched_for: ticks.filter(tick => tick.place == name).flat_map(tick => tick.parcels),
  }
}

proof fn has_each_parcel_once(best: [Lead], name: Str) {
  require best.all_distinct(lead => (lead.place(), lead.parcel))
  claim best.filter(lead => lead.place() == name).all_distinct(lead => lead.parcel)

  if best.size > 0 { has_each_parcel_once(best[..best.size - 1], name) }
}
