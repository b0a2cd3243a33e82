// What a single scan says.
import ./items { Item }

pub type Action =
  | seen
  | packed(into: Item)
  | unpacked(from: Item)
  // Someone counted the things directly inside a container. A count of 0 says that it's empty.
  | counted(Size)
  // A theory's stand-in for a packing scan. No label was read, so it's a sighting of nothing.
  | supposed(into: Item)

// The second label that's read when something is packed or unpacked.
pub fn Action.container(self) -> Item? {
  match self {
    :packed(container) | :unpacked(container) => container
    else => none
  }
}

pub data Scan {
  line: Int,
  time: Moment,
  item: Item,
  action: Action,
  place: Text? = none,
  // The line gave no place, so this one was carried over from an earlier scan.
  is_place_guessed: Bool = false,
} where makes_sense(@item, @action)

pub fn makes_sense(item: Item, action: Action) -> Bool {
  match action {
    :seen => true
    :packed(container) | :unpacked(container) | :supposed(container) => item.fits_in(container)
    :counted(_) => item.kind != :parcel
  }
}

pub fn Scan.is_real(self) -> Bool { @action is not :supposed(_) }

pub fn Scan.names_place(self) -> Bool { @place is not none and not @is_place_guessed }

pub fn Scan.container(self) -> Item? { @action.container() }

// Whether this item is the thing that's packed or unpacked.
pub fn Scan.moves(self, item: Item) -> Bool { @item == item and @container() is not none }

// Whether the scanner read this item's own label.
pub fn Scan.reads(self, item: Item) -> Bool {
  // The other claims rest on this function, so it has one of its own.
  claim result == match @action {
    :seen | :counted(_) => item == @item
    :packed(container) | :unpacked(container) => item == @item or item == container
    :supposed(_) => false
  }

  @is_real() and (@item == item or @container() == item)
}

// The labels that were read.
pub fn Scan.labels(self) -> List<Item> {
  if not @is_real() { return [] }
  if @container() is some(container) { [@item, container] } else { [@item] }
}

pub type Evidence = direct | assumed(via: Item)

// A scan as it bears on one item. `position` is the scan's place in its list.
pub data Sighting { scan: Scan, position: Size, evidence: Evidence }
