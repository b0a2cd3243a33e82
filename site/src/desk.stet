// The inquiry that's open, and all that follows from it.
import storage
import ./rules/candidates
import ./rules/clue_leads
import ./rules/excerpts { Index }
import ./rules/history { History }
import ./rules/inquiry { Inquiry }
import ./rules/items { Item }
import ./rules/ledger { Ledger }
import ./rules/losses { Losses }
import ./rules/mismatches
import ./rules/reading
import ./rules/rooms
import ./rules/search { Place }
import ./rules/sharing
import ./rules/suggestions
import ./rules/theories { Dismissal, Theory }
import ./rules/theory_leads
import ./rules/trials
import ./sample

live saved = storage.slot("inquiry", sample.inquiry())

pub live inquiry = @saved.value
pub live log = @saved.value.log
pub live is_sample = @log == sample.inquiry().log
pub live has_own_work = @inquiry != sample.inquiry() and @inquiry != Inquiry {}
pub live pasted = reading.read_scans(@log)
pub live record = History.of(@pasted.scans)
pub live moments = @record.moments()

// The parcels that are searched for: the saved labels that no scan reads as a container's.
pub live missing = @saved.value.missing
  .filter(name => not is_container(name))
  .map(name => Item { kind: :parcel, name })

// The saved labels that the text makes containers. One that no scan reads is in `missing` too, as a
// parcel that was never scanned. Its scans may all have been skipped for its being a container.
pub live labels_to_warn_of = @saved.value.missing.filter(
  label => is_container(label) or @pasted.declared_containers.has(label)
)

live missing_set = Set.of(@missing)

live at_end = Ledger.after(@record.scans)
live index = Index.of(@record)
live cargoes = sharing.cargoes(@record.scans)
pub live known_items = @at_end.items()

live container_labels =
  Set.of(@known_items.filter(item => item.kind != :parcel).map(item => item.name))

pub live mismatched = mismatches.mismatches(@record.scans)
live losses = Losses.of(@at_end, @mismatched, @missing)
pub live clues = @losses.clues
pub live never_scanned = @missing.filter(parcel => @at_end.last_direct(parcel) is none)
pub live shared = sharing.shared_containers(@cargoes, @missing)

pub live theories = @saved.value.theories.filter(theory => theory.applies_to(@record))
pub live set_aside = @saved.value.theories.filter(theory => not @theories.has(theory))

live tried_alone =
  @theories.map(theory => trials.try_theory(theory, @index.for_card(theory), @losses))

pub live high_counts = rooms.high_counts(@record.scans, @mismatched)
live count_rooms = rooms.rooms(@high_counts, @tried_alone)
pub live tried = @tried_alone.map(trial => rooms.with_crowding(trial, @count_rooms))

live all_candidates = candidates.candidates(@index, @mismatched, @losses, @high_counts)
pub live dismissed = @saved.value.dismissed
pub live suggested = suggestions.suggestions(@all_candidates, @count_rooms, @dismissed)

live from_clues = @clues.flat_map(clue => clue_leads.from_clue(@at_end, clue))
live from_theories = @tried.flat_map(trial => theory_leads.from_trial(@index, @losses, trial))

// Suggestions come last, so that they lose a tie to any other reason.
live all_leads = @from_clues + @from_theories + suggestions.leads_for(@suggested)

pub live ticks = @saved.value.ticks
pub live places = search.places_to_search(@all_leads, @ticks)

pub fn is_container(label: Str) -> Bool { @container_labels.has(label) }

pub fn is_missing(item: Item) -> Bool { @missing_set.has(item) }

pub fn open(other: Inquiry) { @saved.set(other) }

pub fn change_log(text: Str) { @saved.change(it => it.log = text) }

pub fn change_missing(added: [Text] = [], removed: [Text] = []) {
  @saved.change(it => it.change_missing(added, removed))
}

// The tick is for the place as the clerk saw it, whatever another tab has added meanwhile.
pub fn mark_searched(place: Place, parcel: Item?, is_searched: Bool) {
  @saved.change(it => it.mark_searched(place, parcel, is_searched))
}

pub fn suppose(theory: Theory) { @saved.change(it => it.suppose(theory)) }

pub fn forget(theory: Theory) { @saved.change(it => it.forget(theory)) }

pub fn dismiss(dismissal: Dismissal) { @saved.change(it => it.dismiss(dismissal)) }

pub fn restore(dismissal: Dismissal) { @saved.change(it => it.restore(dismissal)) }
