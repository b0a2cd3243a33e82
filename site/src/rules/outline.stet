// Where everything is at one moment: places, the containers at each, and what's inside those.
import ./items { Item }
import ./ledger { Ledger }
import ./meaning { recorded_holder }
import ./scans { Sighting }

// Where an outermost thing is listed.
pub type Spot =
  | at(place: Text)
  | unplaced
  // It was recorded inside a container that was then found empty.
  | unaccounted

pub data Entry {
  item: Item,
  holder: Item?,
  spot: Spot,
  sighting: Sighting,
  // A theory has moved it, or a container around it.
  is_supposed: Bool,
  // The parcels inside it, at any depth.
  parcels: List<Item> = [],
}

spec fn is_faithful(entry: Entry, ledger: Ledger, item: Item) -> Bool {
  entry.item == item
    and entry.holder == recorded_holder(ledger.scans, item)
    and ledger.last_sighting(item) == entry.sighting
}

// Has one entry for each thing that has been scanned, with the larger kinds first.
pub fn outline(ledger: Ledger) -> Map<Item, Entry> {
  claim every item: Item {
    result.has(item) == ledger.scans.any(scan => scan.reads(item))
  }

  claim every item, entry in result { is_faithful(entry, ledger, item) }

  var entries = Map<Item, Entry>()
  for item in ledger.items().sorted_by(item => (-Int(item.kind), item.name.size, item.name[..])) {
    around = ledger.containers_around(item)
    entries[item] = Entry {
      item,
      holder: ledger.holder(item),
      spot: spot_of(ledger, around.last() else item),
      sighting: ledger.last_sighting(item) else panic("every item in a ledger has been scanned"),
      is_supposed: ledger.is_supposed(item),
    }

    if item.kind == :parcel {
      for container in around {
        if edit entries.get(container) is some(entry) { entry.parcels.push(item) }
      }
    }
  }

  entries
}

fn spot_of(ledger: Ledger, outermost: Item) -> Spot {
  if ledger.missed_from(outermost) is not none { return :unaccounted }
  if ledger.last_direct(outermost)?.scan.place is some(place) { :at(place) } else { :unplaced }
}
