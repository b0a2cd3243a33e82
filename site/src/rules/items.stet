// The things that get scanned, and what can go inside what.
import json { Json }
import unicode

// The kinds are in order of size.
pub type Kind = parcel | bag | cage | truck
pub Kind is Json

pub data Item { kind: Kind, name: Text }
pub Item is Json

// A container only takes things of a smaller kind, so nothing can end up inside itself.
pub fn Item.fits_in(self, container: Item) -> Bool { Int(@kind) < Int(container.kind) }

pub table kind_named(word: Str) -> Kind? {
  "parcel"                                 => :parcel
  "bag" or "sack" or "tote"                => :bag
  "cage" or "pallet"                       => :cage
  "truck" or "van" or "trailer" or "lorry" => :truck
  else                                     => none
}

// Labels are compared without regard to case.
pub fn tidy_label(label: Str) -> Text { unicode.trim(label).upper_ascii() }

// A label such as BAG-12 or van3 begins with its kind. Any other label is taken for a parcel's.
pub fn kind_from_label(label: Str) -> Kind {
  letters = label.bytes.find_where(byte => byte is not 'a'..='z' | 'A'..='Z') else label.size
  kind_named(label.first_bytes(letters).lower_ascii()) else :parcel
}

expect kind_from_label("BAG-12") == :bag and kind_from_label("van3") == :truck
expect kind_from_label("VANITY-1") == :parcel and kind_from_label("") == :parcel
