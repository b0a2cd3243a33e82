// All that a clerk has entered, which is all that the page saves.
import json { Json }
import ./items { Item }
import ./search { Place }
import ./theories { Dismissal, Theory }
import ./ticks { Tick, cleared }

pub data Inquiry {
  // The scans, exactly as they were pasted.
  log: Text = "",
  // The labels of the parcels that are being looked for.
  missing: List<Text> = [],
  // The newest is first.
  theories: List<Theory> = [],
  // The latest tick of each parcel, at each place that has been ticked off.
  ticks: List<Tick> = [],
  // The newest is first.
  dismissed: List<Dismissal> = [],
}

pub Inquiry is Json {
  is_saved = true
  version = 2

  // An old tick covers the missing parcels and the theories that were saved with it.
  fn upgrade(take old: InquiryV1) -> Inquiry {
    ticks = old.searched.map(place => Tick { place, parcels: old.missing, theories: old.theories })
    Inquiry { log: old.log, missing: old.missing, theories: old.theories, ticks }
  }
}

// An inquiry as it was saved when a tick was only a place's name.
data InquiryV1 {
  log: Text = "",
  missing: List<Text> = [],
  theories: List<Theory> = [],
  searched: List<Text> = [],
}

pub InquiryV1 is Json

// The added labels take the place of the first that's removed, as a correction should.
pub fn Inquiry.change_missing(edit self, added: [Text], removed: [Text]) {
  // No other parcel joins or leaves, and nothing else changes.
  claim identical(self, Inquiry { ..old self, missing: @missing })
  claim every label: Text {
    @missing.has(label)
      == (added.has(label) or ((old @missing).has(label) and not removed.has(label)))
  }

  at = @missing.find_where(label => removed.has(label)) else @missing.size
  rest = @missing[at..].filter(label => not removed.has(label))
  @missing = Set.of(@missing[..at] + added + rest).keys()
}

// `place` is from the list for `parcel`, or from the whole list if that's none.
pub fn Inquiry.mark_searched(edit self, place: Place, parcel: Item?, is_searched: Bool) {
  claim identical(self, Inquiry { ..old self, ticks: @ticks })
  claim @ticks
    == cleared(old @ticks, place.name, parcel) + (if is_searched { [place.tick()] } else { [] })

  @ticks = cleared(@ticks, place.name, parcel)
  if is_searched { @ticks.push(place.tick()) }
}

pub fn Inquiry.suppose(edit self, theory: Theory) {
  claim identical(self, Inquiry { ..old self, theories: @theories })
  claim @theories == [theory] + (old @theories).filter(other => other != theory)

  @forget(theory)
  @theories.insert(0, theory)
}

pub fn Inquiry.forget(edit self, theory: Theory) {
  claim identical(self, Inquiry { ..old self, theories: @theories })
  claim @theories == (old @theories).filter(other => other != theory)

  @theories.retain(other => other != theory)
}

pub fn Inquiry.dismiss(edit self, dismissal: Dismissal) {
  claim identical(self, Inquiry { ..old self, dismissed: @dismissed })
  claim @dismissed == [dismissal] + (old @dismissed).filter(other => other != dismissal)

  @restore(dismissal)
  @dismissed.insert(0, dismissal)
}

pub fn Inquiry.restore(edit self, dismissal: Dismissal) {
  claim identical(self, Inquiry { ..old self, dismissed: @dismissed })
  claim @dismissed == (old @dismissed).filter(other => other != dismissal)

  @dismissed.retain(other => other != dismissal)
}
