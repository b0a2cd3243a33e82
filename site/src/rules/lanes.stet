// Lays out trails along the time slider, where each moment takes one step.
import ./items { Item }
import ./partings { Clue }
import ./scans { Scan, Sighting }
import ./theories { Theory }
import ./trails

pub data Dot { step: Int, is_direct: Bool }

// The step at which a trail reached a new place.
pub data Arrival { step: Int, place: Text }

pub data Track {
  dots: List<Dot>,
  arrivals: List<Arrival>,
  // The steps between which the parcel parted company.
  gap: (Int, Int)?,
}

// Parcels whose tracks look the same share a lane.
pub data Lane { parcels: List<Item>, track: Track }

pub fn lanes(scans: [Scan], moments: [Moment], clues: [Clue]) -> List<Lane> {
  var found = List<Lane>()
  for clue in clues {
    start = step_of(moments, clue.parting.last_sure)

    // A thing that has strayed was already away at `last_sure`, so just that step is marked.
    end = clue.parting.stray?.found else clue.parting.absence?.noticed
    gap = end.map(it => (start, step_of(moments, it)))
    for parcel in clue.parcels {
      track = track_of(trails.trail(scans, parcel), moments, gap)
      if edit found.first_where(lane => lane.track == track) is some(lane) {
        lane.parcels.push(parcel)
      } else {
        found.push(Lane { parcels: [parcel], track })
      }
    }
  }

  found
}

pub fn supposed_lane(theory: Theory, supposed: [Scan], moments: [Moment]) -> Lane {
  Lane {
    parcels: [theory.item],
    track: track_of(trails.trail(supposed, theory.item), moments, none),
  }
}

fn step_of(moments: [Moment], sighting: Sighting) -> Int {
  moments.partition_point(moment => moment < sighting.scan.time)
}

fn track_of(sightings: [Sighting], moments: [Moment], gap: (Int, Int)?) -> Track {
  var track = Track { dots: [], arrivals: [], gap }
  for stop in trails.stops(sightings) {
    for sighting in [stop.first, stop.last] { track.add(sighting, step_of(moments, sighting)) }
  }

  track
}

// A step has one dot, which is direct if any of its sightings is.
fn Track.add(edit self, sighting: Sighting, step: Int) {
  is_direct = sighting.evidence == :direct
  if edit @dots.last() is some(dot) and dot.step == step {
    dot.is_direct = dot.is_direct or is_direct
  } else {
    @dots.push(Dot { step, is_direct })
  }

  if sighting.scan.place is some(place) and @arrivals.last()?.place != place {
    @arrivals.push(Arrival { step, place })
  }
}
