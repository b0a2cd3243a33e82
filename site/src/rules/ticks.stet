// A tick says that a place has been searched, and for what.
import json { Json }
import ./leads { Lead }
import ./theories { Theory }

// `parcels` has labels, as the list of missing parcels does.
pub data Tick { place: Text, parcels: List<Text>, theories: List<Theory> }
pub Tick is Json

pub fn Tick.covers(self, lead: Lead) -> Bool {
  @parcels.has(lead.parcel.name) and lead.reason.theories.all(theory => @theories.has(theory))
}
