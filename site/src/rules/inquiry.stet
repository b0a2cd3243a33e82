// All that a clerk has entered, which is all that the page saves.
import json { Json }
import ./theories { Theory }

pub data Inquiry {
  // The scans, exactly as they were pasted.
  log: Text = "",
  // The labels of the parcels that are being looked for.
  missing: List<Text> = [],
  // The newest is first.
  theories: List<Theory> = [],
  // The places that have been ticked off.
  searched: List<Text> = [],
}

pub Inquiry is Json

pub fn Inquiry.suppose(edit self, theory: Theory) {
  claim identical(self, Inquiry { ..old self, theories: @theories })
  claim @theories == [theory] + (old @theories).filter(other => other != theory)

  @forget(theory)
  @theories.insert(0, theory)
}

pub fn Inquiry.forget(edit self, theory: Theory) {
  claim identical(self, Inquiry { ..old self, theories: @theories })
  claim @theories == (old @theories).filter(other => other != theory)

  @theories.retain(other => other != theory)
}
