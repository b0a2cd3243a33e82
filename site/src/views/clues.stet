// What the scans suggest about the missing parcels, before any theory.
import ../desk
import ../rules/items { Item }
import ../rules/partings { Absence, Clue }
import ../rules/scans { Scan, Sighting }
import ../rules/sharing { Shared }
import ./marks { ItemLink, KindIcon, TimeLink }
import ./suggested { SuggestionsLink }
import ./words

pub view Clues() {
  <div class="clues">
    <section>
      <h3>"Where they parted company"</h3>
      if desk.missing.is_empty() {
        <p class="hint">"Add the missing parcels, and this shows where each one's trail breaks."</p>
      }
      for clue in desk.clues key clue.parting.item.name { <PartingCard clue={clue}/> }
      if not desk.never_scanned.is_empty() {
        <p class="hint unscanned">"No scan mentions {words.names(desk.never_scanned)}."</p>
      }
    </section>
    <section>
      <h3>"Containers that they shared"</h3>
      if desk.shared.is_empty() {
        <p class="hint">"No container has held two of the missing parcels."</p>
      }
      <ul class="bare shared">
        for shared in desk.shared key shared.container.name { <SharedRow shared={shared}/> }
      </ul>
    </section>
    <Oddities/>
  </div>
}

view PartingCard(clue: Clue) {
  live item = clue.parting.item
  live sure = clue.parting.last_sure.scan

  <article class="parting">
    if clue.parting.stray is some(stray) {
      <h4><ItemLink item={@item}/> " strayed from " <ItemLink item={stray.container}/></h4>
      <div class="gap">
        <End title={how_seen(stray.container, stray.expected)} scan={stray.expected.scan}/>
        <End title={how_seen(@item, stray.found)} scan={stray.found.scan}/>
      </div>
    } else if clue.parting.absence is some(absence) {
      <h4>
        <ItemLink item={@item}/>
        if absence.is_certain { " parted from " } else { " may have parted from " }
        <ItemLink item={absence.container}/>
      </h4>
      <div class="gap">
        <End title="Last together" scan={@sure}/>
        <End title={how_noticed(absence)} scan={absence.noticed.scan}/>
      </div>
    } else {
      <h4>"The trail ends with " <ItemLink item={@item}/></h4>
      <div><End title="Last scanned" scan={@sure}/></div>
    }
    if @item.kind != :parcel {
      <p class="hint">"Recorded inside: {words.names(clue.parcels)}"</p>
    }
    <SuggestionsLink lost={@item}/>
  </article>
}

fn how_seen(item: Item, sighting: Sighting) -> Text {
  if sighting.evidence == :direct { "{item.name} scanned" } else { "{item.name} assumed" }
}

fn how_noticed(absence: Absence) -> Str {
  match absence.noticed.scan.action {
    :counted(0) => "Found empty"
    :counted(_) => "Counted short"
    else => "Not scanned out"
  }
}

view End(title: Str, scan: Scan) {
  <p class="stop">
    <b>{words.place(scan)}</b>
    <small>"{title} " <TimeLink time={scan.time}/></small>
  </p>
}

view SharedRow(shared: Shared) {
  <li tabindex="0" data-tip={words.names(shared.missing)}>
    <KindIcon kind={shared.container.kind}/>
    <ItemLink item={shared.container}/>
    <span class="bar"><i style.width="{shared.missing.size * 100 / shared.carried}%"></i></span>
    <span class="share">"{shared.missing.size} of {shared.carried} missing"</span>
  </li>
}

view Oddities() {
  if desk.mismatched.is_empty() { return }
  <section>
    <h3>"Scans that don't add up"</h3>
    <ul class="bare oddities">
      for position in desk.mismatched.keys() row_height 44 {
        scan = desk.record.scans.get(position) else continue
        mismatch = desk.mismatched.get(position) else continue
        <li>
          <TimeLink time={scan.time}/>
          <p>"{words.event(scan)}{words.at_place(scan)}, but {words.expectation(mismatch)}."</p>
        </li>
      }
    </ul>
  </section>
}
