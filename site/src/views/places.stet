// The result of the inquiry: where to search, best first, and why.
import icons { Icon }
import widgets/toasts
import ../desk
import ../rules/items { Item }
import ../rules/leads { Lead, Reason, Why }
import ../rules/search { Place }
import ../viewing
import ./seeking { ParcelPicker }
import ./words

// The parcels that are looked for at one place for the same reason.
data Errand { why: Why, sentence: Text, parcels: List<Item> = [] }

fn errands(place: Place) -> List<Errand> {
  var found = Map<Text, Errand>()
  for lead in place.leads {
    sentence = explain(lead)
    found.get_or_insert(sentence, Errand { why: lead.reason.why, sentence }).parcels
      .push(lead.parcel)
  }

  found.values()
}

// This follows the parcel's label, so it only names what was lost if that's a whole container.
fn explain(lead: Lead) -> Text {
  reason = lead.reason
  subject = if reason.item == lead.parcel { "" } else { "{reason.item.name} " }
  container = reason.container?.name else ""
  when = words.when(reason.scan.time)
  sentence = match reason.why {
    :supported_theory => "look in {container}, on a theory that later scans support."
    :mixed_theory => "look in {container}, on a theory with mixed evidence."
    :possible_theory => "look in {container}, on a theory that nothing rules out."
    :strong_suggestion =>
      "look in {suggested(reason)}. That's only suggested, by a count that's too high."
    :weak_suggestion =>
      "look in {suggested(reason)}. That's only suggested, with rivals or mixed evidence."
    :strayed if subject == "" => "really scanned here at {when}, away from {container}."
    :strayed | :strayed_later =>
      "look in {reason.item.name}, really scanned here at {when}, away from {container}."
    :trail_ends if subject == "" => "last scanned here at {when}, outside any container."
    :trail_ends => "look in {reason.item.name}, last scanned here at {when}."
    :last_together => "{subject}last known to be in {container} here, at {when}."
    :scanned_since if subject == "" => "really scanned here at {when}, later than {container}."
    :scanned_since =>
      "look in {reason.item.name}, really scanned here at {when}, later than {container}."
    :may_be_inside => "{subject}may still be in {container}, assumed here at {when}."
    :first_missed => "{subject}didn't turn up in {container} at {when}."
    :own_last_scan => "last really scanned here, at {when}."
    :passed_through => "assumed to have passed through at {when}."
  }

  if reason.scan.is_place_guessed { "{sentence} The place is a guess." } else { sentence }
}

// Names every container, however many there are.
fn suggested(reason: Reason) -> Text {
  names = Set.of(reason.theories.map(theory => theory.container.name)).keys()
  if names.size == 1 { return names[0] }
  "{names[..names.size - 1].join(", ")} or {names[names.size - 1]}"
}

// What to say of a place that has gained a parcel or a theory since it was ticked.
fn earlier_search(place: Place) -> Text? {
  if place.is_searched or place.searched_for.is_empty() { return none }
  "Already searched for {place.searched_for.join(", ")}. There's more to look for now."
}

fn as_text(all: [Place], chosen: Item?) -> Text {
  var text = if chosen is some(parcel) {
    "Places to search for {parcel.name}\n"
  } else {
    "Places to search\n"
  }

  for index, place in all {
    text.add("\n{index + 1}. {place.name}{if place.is_searched { " (searched)" } else { "" }}\n")
    if earlier_search(place) is some(note) { text.add("   {note}\n") }
    for errand in errands(place) {
      text.add("   {errand.parcels.map(parcel => parcel.name).join(", ")}: {errand.sentence}\n")
    }
  }

  text
}

action copy_list() {
  skip if running

  if await Clipboard.write(as_text(viewing.places, viewing.chosen_parcel)) {
    toasts.show("Copied the list.", kind: :success)
  } else {
    toasts.show("This browser wouldn't copy it.", kind: :error)
  }
}

pub view Places() {
  live most_points = viewing.places.map(place => place.points).max() else 1

  <header>
    <h2>"Where to search"</h2>
    <button class="small ghost" disabled={viewing.places.is_empty()} on.click={copy_list()}>
      <Icon name={icons.clipboard_list}/>
      "Copy the list"
    </button>
  </header>
  <ParcelPicker/>
  if viewing.chosen_parcel is some(parcel) and desk.never_scanned.has(parcel) {
    <p class="hint nowhere">"No scan mentions {parcel.name}, so there's no place to list."</p>
  } else if viewing.places.is_empty() {
    <p class="hint">
      "Add a missing parcel that appears in the scans, and the places to look for it are listed here."
    </p>
  }
  <ol class="bare places">
    for index, place in viewing.places key place.name {
      <PlaceRow place={place} rank={index + 1} percent={place.points * 100 / @most_points}/>
    }
  </ol>
}

view PlaceRow(place: Place, rank: Int, percent: Int) {
  <li class="place" class.searched={place.is_searched}>
    <span class="rank">{rank}</span>
    <h4>{place.name}</h4>
    <label>
      <input
        type="checkbox"
        aria-label="Searched {place.name}"
        checked={place.is_searched}
        on.change={desk.mark_searched(place, viewing.chosen_parcel, checked)}
      />
      "Searched"
    </label>
    if not place.is_searched {
      points = place.points.with_noun("point", "points")
      <span class="strength" role="img" tabindex="0" aria-label={points} data-tip={points}>
        <i style.width="{percent}%"></i>
      </span>
      if earlier_search(place) is some(note) { <p class="earlier">{note}</p> }
      <ul class="bare">
        for index, errand in errands(place) key index {
          <li data-why={errand.why.name}>
            <b>"{words.names(errand.parcels)}: "</b>{errand.sentence}
          </li>
        }
      </ul>
    }
  </li>
}
