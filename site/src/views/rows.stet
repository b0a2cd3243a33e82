// One row of the outline, for a parcel or a container.
import ../desk
import ../rules/items { Item }
import ../rules/outline { Entry }
import ../rules/scans { Evidence }
import ../viewing
import ./marks { EvidenceTag, KindIcon }
import ./words

// A closed container shows a mark for each of its parcels, up to this many.
const most_pips = 12

// A row's slice of the box that's drawn around a container and its contents.
pub data Wall { depth: Int, evidence: Evidence, is_top: Bool, is_bottom: Bool }

pub view ItemRow(entry: Entry, is_closed: Bool, walls: [Wall]) {
  live scan = entry.sighting.scan

  <span
    class="entry"
    class.missing={desk.is_missing(entry.item)}
    class.fresh={@scan.time == viewing.now and entry.sighting.evidence == :direct}
    class.supposed={entry.is_supposed}
    data-label={entry.item.name}
  >
    for wall in walls key wall.depth {
      <i
        class="wall depth-{wall.depth}"
        class.assumed={wall.evidence != :direct}
        class.top={wall.is_top}
        class.bottom={wall.is_bottom}
      ></i>
    }
    <KindIcon kind={entry.item.kind}/>
    <b class="label">{entry.item.name}</b>
    if desk.is_missing(entry.item) { <span class="flag">"missing"</span> }
    if entry.is_supposed { <span class="flag theory">"in theory"</span> }
    if is_closed { <Pips parcels={entry.parcels}/> }
    <span class="seen">
      if place_note(entry) is some(note) { <span class="elsewhere" data-tip={note}>{note}</span> }
      <EvidenceTag evidence={entry.sighting.evidence}/>
      <time>{words.when(@scan.time)}</time>
    </span>
  </span>
}

// A real scan would seem to be at the place that it's listed under, so say when it wasn't.
fn place_note(entry: Entry) -> Text? {
  scan = entry.sighting.scan
  if entry.sighting.evidence != :direct or (entry.spot == :unplaced and scan.place is none) {
    return none
  }

  place = scan.place else return "no place"
  if entry.spot != :at(place) { return words.place(scan) }
  if scan.is_place_guessed { "place guessed" } else { none }
}

view Pips(parcels: [Item]) {
  live shown = parcels.sorted_by(parcel => not desk.is_missing(parcel))

  <span class="pips" role="img" aria-label={parcels.size.with_noun("parcel", "parcels")}>
    for parcel in @shown[..min(most_pips, @shown.size)] key parcel.name {
      <i class.missing={desk.is_missing(parcel)}></i>
    }
    if parcels.size > most_pips { "+{parcels.size - most_pips}" }
  </span>
}
