// A lead is one reason to look for one parcel somewhere, and has points by its kind.
import ./items { Item }
import ./scans { Scan }
import ./theories { Theory }

// The points are a rule of thumb for putting places in order, and aren't probabilities.
pub table Why       | points: Int {
  supported_theory  | 20
  strayed           | 12
  strong_suggestion | 9
  mixed_theory      | 8
  trail_ends        | 8
  last_together     | 5
  scanned_since     | 5
  possible_theory   | 4
  weak_suggestion   | 4
  strayed_later     | 4
  may_be_inside     | 4
  first_missed      | 3
  own_last_scan     | 2
  passed_through    | 1
}

// Only a supported theory outranks the scan at which something strayed.
claim every why: Why {
  (why.points >= Why.strayed.points) == (why is :supported_theory | :strayed)
}

claim Why.supported_theory.points > Why.strayed.points

// `item` is the parcel or a container around it, and `scan` gives the place. A reason has one of
// the clerk's theories, or all that are suggested for the parcel at the place, or none.
pub data Reason {
  why: Why,
  item: Item,
  container: Item? = none,
  scan: Scan,
  theories: List<Theory> = [],
}

pub data Lead { parcel: Item, reason: Reason }

pub fn Lead.place(self) -> Text { @reason.scan.place else "Place not recorded" }
