// Every sighting of the selected item, with the real ones set apart from the assumed.
import icons { Icon }
import ../desk
import ../rules/items { Item }
import ../rules/scans { Sighting }
import ../rules/trails { Stop }
import ../viewing
import ./marks { EvidenceTag, KindIcon, TimeLink }
import ./supposing
import ./words

pub view Trail() {
  if viewing.selected is some(item) {
    <ItemTrail item={item}/>
  } else {
    <div class="empty">
      <Icon name={icons.footprints}/>
      <p>"Choose a parcel or a container in the outline to see every sighting of it."</p>
    </div>
  }
}

view ItemTrail(item: Item) {
  live sightings = trails.trail(desk.record.scans, item)
  live disproof = if @sightings.last() is some(last) {
    trails.disproof(desk.record.scans, item, last)
  } else {
    none
  }

  live stops = trails.stops(@sightings)

  <div class="trail">
    <header>
      <KindIcon kind={item.kind}/>
      <h2 class="label">{item.name}</h2>
      if item.kind == :parcel {
        <label>
          <input
            type="checkbox"
            role="switch"
            checked={desk.is_missing(item)}
            on.change={
              if checked {
                desk.change_missing(added: [item.name])
              } else {
                desk.change_missing(removed: [item.name])
              }
            }
          />
          "Missing"
        </label>
      }
    </header>
    if @sightings.is_empty() { <p class="hint">"No scan mentions it."</p> }
    <Summary sightings={@sightings}/>
    if @disproof is some(scan) {
      <p class="doubt">
        "It may never have been there: {words.event(scan)}{words.at_place(scan)}, "
        <TimeLink time={scan.time}/> "."
      </p>
    }
    if viewing.theory is not none {
      <p class="hint">"This is the trail in the scans, without your theory."</p>
    }
    <supposing.ContainerPicker item={item} key={item.name}/>
    <ol class="bare stops">
      for stop in @stops key stop.first.position row_height 52 { <StopRow stop={stop}/> }
    </ol>
  </div>
}

view Summary(sightings: [Sighting]) {
  real = sightings.last_where(it => it.evidence == :direct) else return

  <dl class="summary">
    <Latest title="Last really scanned" sighting={real}/>
    if sightings.last() is some(last) and last != real {
      <Latest title="Last assumed" sighting={last}/>
    }
  </dl>
}

view Latest(title: Str, sighting: Sighting) {
  <div class.assumed={sighting.evidence != :direct}>
    <dt>{title}</dt>
    <dd><b>{words.place(sighting.scan)}</b> " " <TimeLink time={sighting.scan.time}/></dd>
  </div>
}

view StopRow(stop: Stop) {
  live scan = stop.first.scan

  <li
    class="stop"
    class.assumed={stop.first.evidence != :direct}
    class.later={viewing.now is some(now) and @scan.time > now}
  >
    <TimeLink time={@scan.time}/>
    <i class="dot"></i>
    <div>
      <p class="where"><b>{words.place(@scan)}</b><EvidenceTag evidence={stop.first.evidence}/></p>
      <p class="hint">
        {words.event(@scan)}
        if stop.count > 1 {
          ", and {stop.count - 1} more by {words.when(stop.last.scan.time)}"
        }
      </p>
    </div>
  </li>
}
