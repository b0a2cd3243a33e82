// Finds the theories that could be suggested: a lost thing in a container that was counted high.
import ./excerpts { Index }
import ./items { Item }
import ./likeness { Likeness, likeness }
import ./losses { Losses }
import ./meetings { Stay }
import ./mismatches { Mismatch }
import ./partings { Parting }
import ./rooms { HighCount }
import ./scans { Scan }
import ./theories { Theory }
import ./theory_leads
import ./trials { Trial }

pub data Candidate {
  theory: Theory,
  // A count or an empty scan shows the thing to have left its container.
  has_left: Bool,
  // Its verdict when it's tested alone is "Supported", and not "Mixed evidence".
  is_supported: Bool,
  // The high counts that support it.
  counts: List<Scan>,
  // Each parcel that it leads to, and the scan that gives the place.
  destinations: Map<Item, Scan>,
}

// They're in the order of the clues. The clerk's theories and dismissals have no say yet.
pub fn candidates(
  index: Index,
  mismatched: Map<Int, Mismatch>,
  losses: Losses,
  high: [HighCount],
) -> List<Candidate> {
  if losses.clues.is_empty() or high.is_empty() { return [] }

  // A theory adds to no container but its own, so only that one's high count can support it.
  containers = Map.of(high, count => (count.scan.item, meetings.stays(index, count.scan.item)))
  var found = List<Candidate>(), tried = Map<Likeness, Trial>()
  for clue in losses.clues.filter(it => it.parting.stray is none) {
    parcels = losses.moved_with(clue.parting.item)
    stays = meetings.stays(index, clue.parting.item, last_sure: clue.parting.last_sure.scan)
    for theory in theories_for(clue.parting, stays, containers) {
      key = likeness(index, mismatched, clue.parting, theory)
      if not tried.has(key) {
        tried[key] = trials.try_theory(theory, index.for_verdict(theory), losses)
      }

      trial = Trial { ..copy tried[key], theory }
      counts = trial.supporting_counts()
      if counts.is_empty() { continue }
      found.push(Candidate {
        theory,
        has_left: clue.parting.is_certain(),
        is_supported: trial.verdict() == :supported,
        counts,
        destinations: theory_leads.destinations(index, trial, parcels),
      })
    }
  }

  found
}

fn theories_for(lost: Parting, stays: [Stay], containers: Map<Item, List<Stay>>) -> List<Theory> {
  var found = List<Theory>()
  for container, its_stays in containers {
    if not lost.item.fits_in(container) { continue }
    from = meetings.first_meeting(stays, its_stays, lost.last_sure.scan.time) else continue
    if lost.absence is some(absence) and absence.is_certain and absence.noticed.scan.time < from {
      continue
    }

    found.push(Theory { item: lost.item, container, from })
  }

  found
}
