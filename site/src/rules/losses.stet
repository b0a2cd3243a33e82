// What the whole record shows of the missing parcels, taken together. It's worked out once, and the
// clues, theories and suggestions all go by it.
import ./items { Item }
import ./ledger { Ledger }
import ./mismatches { Mismatch }
import ./partings { Clue, Parting, Signs }
import ./scans { Scan }
import ./strays { Stray }

pub type Losses {
  // This includes any parcel that no scan mentions.
  pub readonly missing: List<Item>,
  // The largest group of parcels is first. A parcel that was never scanned is in none.
  pub readonly clues: List<Clue>,
  // These are scans and not positions, since a theory is tried on an excerpt with a stand-in added,
  // where the same count has another position.
  pub readonly overdrawn: Set<Scan>,
  // Each missing parcel is under itself, and under each container that it may still be in.
  carried: Map<Item, List<Item>>,
}
  claim every _, parcels in @carried {
    every parcel in parcels { @missing.has(parcel) }
  }

pub fn Losses.of(ledger: Ledger, mismatched: Map<Int, Mismatch>, missing: [Item]) -> Losses {
  signs = Signs.of(ledger, mismatched, missing)
  overdrawn = signs.overdrawn_counts(ledger, missing)
  own = signs.own_partings(ledger, overdrawn)
  var carried = Map<Item, List<Item>>()
  for parcel in missing {
    for item in [parcel] + still_around(ledger, own, parcel) {
      carried.get_or_insert(item, []).push(parcel)
    }
  }

  Losses { missing, clues: clues_for(ledger, own, missing), overdrawn, carried }
}

// The missing parcels that a theory about this item leads to: the item itself, or those recorded
// inside it, less any that a count shows to have left it or to have left a container inside it.
pub fn Losses.moved_with(self, item: Item) -> List<Item> {
  claim every parcel in result { @missing.has(parcel) }

  @carried.get(item) else []
}

// What would be the clue for a container once a theory is in the scans, if it has strayed or one
// around it has. The record still says which counts are overdrawn, since that depends on all the
// missing parcels, and the theory's excerpt may not have them.
pub fn Losses.straying_with(self, supposed: Ledger, container: Item) -> Parting? {
  signs = Signs.of(supposed, mismatches.mismatches(supposed.scans), [container])
  parting = try parting_of(supposed, signs.own_partings(supposed, @overdrawn), container)
  if parting.stray is none { none } else { parting }
}

// Groups the parcels that parted company together.
fn clues_for(ledger: Ledger, own: Map<Item, Parting>, missing: [Item]) -> List<Clue> {
  var found = Map<Item, Clue>()
  for parcel in missing {
    parting = parting_of(ledger, own, parcel) else continue
    found.get_or_insert(parting.item, Clue { parting, parcels: [] }).parcels.push(parcel)
  }

  found.values().sorted_by(clue => -clue.parcels.size)
}

// Works outward from the item to the first container that's in doubt. A mere doubt gives way to a
// certain absence or a stray further out.
fn parting_of(ledger: Ledger, own: Map<Item, Parting>, item: Item) -> Parting? {
  inner = try own.get(item)
  if inner.is_settled() {
    return Parting { ..inner, later_strays: strays_after(ledger, own, inner) }
  }

  container = ledger.holder(item) else return inner
  outer = try parting_of(ledger, own, container)
  if inner.absence is none or outer.is_settled() { outer } else { inner }
}

fn strays_after(ledger: Ledger, own: Map<Item, Parting>, lost: Parting) -> List<Stray> {
  first = lost.stray else return []
  still_around(ledger, own, lost.item)
    .filter_map(container => own[container].stray)
    .filter(stray => stray.found.position > first.found.position)
}

// The containers around an item, from the innermost outward, until a count shows that the item or
// one of them has left the next.
fn still_around(ledger: Ledger, own: Map<Item, Parting>, item: Item) -> List<Item> {
  holder = ledger.holder(item) else return []
  if own[item].is_certain() { [] } else { [holder] + still_around(ledger, own, holder) }
}
