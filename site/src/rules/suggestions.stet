// Shares out each high count among the candidates that it supports.
import ./candidates { Candidate }
import ./items { Item }
import ./leads { Lead, Reason, Why }
import ./rooms { Room }
import ./scans { Scan }
import ./theories { Dismissal }

pub data Suggestion { candidate: Candidate, has_rivals: Bool }

pub fn Suggestion.is_strong(self) -> Bool { @candidate.is_supported and not @has_rivals }

// The room that the clerk's theories leave at a count, and how many candidates in each group want
// it.
data Share { count: Scan, free: Int, have_left: Int, others: Int }

fn Share.room_for(self, candidate: Candidate) -> Int {
  if candidate.has_left { @free } else { @free - @have_left }
}

fn Share.drops(self, candidate: Candidate) -> Bool {
  candidate.counts.has(@count) and @room_for(candidate) <= 0
}

fn Share.has_rivals_for(self, candidate: Candidate) -> Bool {
  group = if candidate.has_left { @have_left } else { @others }
  candidate.counts.has(@count) and group > @room_for(candidate)
}

fn share_of(room: Room, open: [Candidate]) -> Share {
  Share {
    count: room.count,
    free: room.size - room.supposed.size,
    have_left: open.count(it => it.counts.has(room.count) and it.has_left),
    others: open.count(it => it.counts.has(room.count) and not it.has_left),
  }
}

// The strongest are first.
pub fn suggestions(found: [Candidate], all: [Room], dismissed: [Dismissal]) -> List<Suggestion> {
  supposed = Set.of(all.flat_map(room => room.supposed))
  open = found.filter(
    it => not supposed.has(it.theory.item) and not dismissed.has(it.theory.dismissal())
  )
  shares = all.map(room => share_of(room, open))
  open
    .filter(candidate => not shares.any(share => share.drops(candidate)))
    .map(candidate => Suggestion {
      candidate,
      has_rivals: shares.any(share => share.has_rivals_for(candidate)),
    })
    .sorted_by(it => (not it.is_strong(), not it.candidate.is_supported, not it.candidate.has_left))
}

// Puts the rivals for each container in one group, where the first of them was. Any other
// suggestion is a group by itself.
pub fn with_rivals_together(all: [Suggestion]) -> List<List<Suggestion>> {
  var groups = Map<(Item, Item?), List<Suggestion>>()
  for suggestion in all {
    theory = suggestion.candidate.theory
    alone: Item? = if suggestion.has_rivals { none } else { theory.item }
    groups.get_or_insert((theory.container, alone), []).push(suggestion)
  }

  groups.values()
}

// Gives a parcel one lead at each place, with all the theories that are suggested for it there. The
// first of those is the strongest, and gives the lead its points.
pub fn leads_for(all: [Suggestion]) -> List<Lead> {
  var found = Map<(Text?, Item), Lead>()
  for suggestion in all {
    theory = suggestion.candidate.theory
    why: Why = if suggestion.is_strong() { :strong_suggestion } else { :weak_suggestion }
    for parcel, scan in suggestion.candidate.destinations {
      first = Lead { parcel, reason: Reason { why, item: theory.item, scan } }
      found.get_or_insert((scan.place, parcel), first).reason.theories.push(theory)
    }
  }

  found.values()
}
