// All that a clerk has entered, which is all that the page saves.
import json { Json }

pub data Inquiry {
  // The scans, exactly as they were pasted.
  log: Text = "",
  // The labels of the parcels that are being looked for.
  missing: List<Text> = [],
}

pub Inquiry is Json
