// A tick says that a place has been searched, and for what.
import json { Json }
import ./items { Item }
import ./leads { Lead }
import ./theories { Theory }

// `parcels` has labels, as the list of missing parcels does. A place that's ticked for one parcel
// at a time has a tick for each, so that one's theories never vouch for another.
pub data Tick { place: Text, parcels: List<Text>, theories: List<Theory> }
pub Tick is Json

pub fn Tick.covers(self, lead: Lead) -> Bool {
  @parcels.has(lead.parcel.name) and lead.reason.theories.all(theory => @theories.has(theory))
}

pub fn is_covered(ticks: [Tick], place: Str, lead: Lead) -> Bool {
  ticks.any(tick => tick.place == place and tick.covers(lead))
}

// Clears a place's ticks, or if a parcel is given, takes just that parcel off them.
pub fn cleared(ticks: [Tick], place: Str, parcel: Item?) -> List<Tick> {
  claim every name: Text, lead: Lead {
    is_covered(result, name, lead)
      == (is_covered(ticks, name, lead)
        and not (name == place and (parcel is none or parcel?.name == lead.parcel.name)))
  }

  ticks.filter_map(tick => tick.cleared(place, parcel))
}

fn Tick.cleared(self, place: Str, parcel: Item?) -> Tick? {
  if @place != place { return self }
  label = try parcel?.name
  parcels = @parcels.filter(other => other != label)
  if parcels.is_empty() { none } else { Tick { ..self, parcels } }
}
