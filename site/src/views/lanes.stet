// A lane for each missing parcel, which lines up with the time slider above it.
import ../desk
import ../rules/lanes { Lane, Track }
import ../viewing
import ./words

live all_lanes = lanes.lanes(desk.record.scans, desk.moments, desk.clues)
live theory_lane = viewing.theory.map(it => lanes.supposed_lane(it, viewing.scans, desk.moments))

fn percent(steps: Int) -> F64 { F64(steps) * 100.0 / F64(max(1, viewing.last_step)) }

fn go_to_share(share: F64) {
  viewing.go_to_step((share * F64(viewing.last_step)).round().to_int_clamped(0, viewing.last_step))
}

pub view Lanes() {
  if @theory_lane is some(lane) { <LaneRow lane={lane} is_supposed/> }
  for index, lane in @all_lanes key index { <LaneRow lane={lane}/> }
}

view LaneRow(lane: Lane, is_supposed: Bool = false) {
  first = lane.parcels.first() else return

  <div class="lane" class.supposed={is_supposed}>
    <button
      class="plain label"
      data-tip={words.names(lane.parcels)}
      on.click={viewing.select(first)}
    >
      {first.name}
      if is_supposed { <small>" in theory"</small> }
      if lane.parcels.size > 1 { <small>" +{lane.parcels.size - 1}"</small> }
    </button>
    <div class="track" role="presentation" on.click={go_to_share(event.x / event.width)}>
      <Drawing track={lane.track}/>
      <i class="playhead" style.left="{percent(viewing.step)}%"></i>
    </div>
  </div>
}

view Drawing(track: Track) {
  if track.gap is some((from, to)) {
    <i
      class="gap"
      class.instant={from == to}
      style.left="{percent(from)}%"
      style.width="{percent(to - from)}%"
    ></i>
  }
  for index, dot in track.dots key index {
    if track.dots.get(index + 1) is some(next) {
      <i
        class="leg"
        class.direct={dot.is_direct and next.is_direct}
        style.left="{percent(dot.step)}%"
        style.width="{percent(next.step - dot.step)}%"
      ></i>
    }
    <i class="dot" class.direct={dot.is_direct} style.left="{percent(dot.step)}%"></i>
  }

  // Names go above and below the line by turns, so each has room until the one after next.
  for index, arrival in track.arrivals key index {
    end = track.arrivals.get(index + 2)?.step else viewing.last_step
    is_last_on_side = index + 2 >= track.arrivals.size
    <span
      class="place"
      class.below={index % 2 == 1}
      class.at-edge={is_last_on_side and percent(arrival.step) > 90.0}
      style.left="{percent(arrival.step)}%"
      style.max-width="{percent(end - arrival.step)}%"
    >
      {arrival.place}
    </span>
  }
}

pub view Legend() {
  <ul class="legend bare">
    <li><i class="dot direct"></i>"Really scanned"</li>
    <li><i class="dot"></i>"Assumed"</li>
    <li><i class="gap"></i>"Parted company"</li>
  </ul>
}
