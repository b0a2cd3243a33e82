// Shares out each high count among the candidates that it supports.
import ./candidates { Candidate }
import ./items { Item }
import ./leads { Lead, Reason, Why }
import ./rooms { Room }
import ./scans { Scan }
import ./theories { Dismissal }

part proofs/suggestions

pub data Suggestion { candidate: Candidate, has_rivals: Bool }

pub fn Suggestion.is_strong(self) -> Bool { @candidate.is_supported and not @has_rivals }

// The room that the clerk's theories leave at a count, and how many candidates in each group want
// it.
data Share { count: Scan, free: Int, have_left: Int, others: Int }

fn Share.room_for(self, candidate: Candidate) -> Int {
  if candidate.has_left { @free } else { @free - @have_left }
}

fn Share.drops(self, candidate: Candidate) -> Bool {
  candidate.counts.has(@count) and @room_for(candidate) <= 0
}

fn Share.has_rivals_for(self, candidate: Candidate) -> Bool {
  group = if candidate.has_left { @have_left } else { @others }
  candidate.counts.has(@count) and group > @room_for(candidate)
}

fn share_of(room: Room, open: [Candidate]) -> Share {
  Share {
    count: room.count,
    free: room.size - room.supposed.size,
    have_left: open.count(it => it.counts.has(room.count) and it.has_left),
    others: open.count(it => it.counts.has(room.count) and not it.has_left),
  }
}

spec fn is_in_play(
  candidate: Candidate,
  found: [Candidate],
  all: [Room],
  dismissed: [Dismissal],
) -> Bool {
  (item, container) = (candidate.theory.item, candidate.theory.container)
  found.has(candidate)
    and not dismissed.has(Dismissal { item, container })
    and every room in all { not room.supposed.has(item) }
}

// Each count that supports the candidate has room for all that it supports.
spec fn has_room_to_spare(candidate: Candidate, found: [Candidate], all: [Room]) -> Bool {
  every room in all {
    if candidate.counts.has(room.count) {
      room.supposed.size + found.count(it => it.counts.has(room.count)) <= room.size
    }
  }
}

// The strongest are first.
pub fn suggestions(found: [Candidate], all: [Room], dismissed: [Dismissal]) -> List<Suggestion> {
  // Each is a candidate that's still in play, and the strong ones fit in the room that's left.
  claim every suggestion in result { is_in_play(suggestion.candidate, found, all, dismissed) }
  claim every room in all {
    result.count(it => it.is_strong() and it.candidate.counts.has(room.count))
      <= max(0, room.size - room.supposed.size)
  }

  // A candidate that's in play is only dropped, or given rivals, where a count is short of room.
  claim every candidate in found {
    if is_in_play(candidate, found, all, dismissed) and has_room_to_spare(candidate, found, all) {
      result.has(Suggestion { candidate, has_rivals: false })
    }
  }

  claim every index in 1..result.size {
    if result[index].is_strong() { result[index - 1].is_strong() }
  }

  supposed = Set.of(all.flat_map(room => room.supposed))
  open = found.filter(
    it => not supposed.has(it.theory.item) and not dismissed.has(it.theory.dismissal())
  )
  shares = all.map(room => share_of(room, open))
  kept = with_room(open, shares)
  prove every room in all {
    kept.count(it => it.is_strong() and it.candidate.counts.has(room.count))
      <= max(0, room.size - room.supposed.size)
  } by {
    prove shares.has(share_of(room, open))
  }

  proof keeps_those_with_room(found, all, open, shares, kept)
  kept.sorted_by(
    it => (not it.is_strong(), not it.candidate.is_supported, not it.candidate.has_left)
  )
}

// The strong suggestions at a count all come from the groups that fit in its room.
spec fn is_within(kept: [Suggestion], open: [Candidate], share: Share) -> Bool {
  have_left = open.count(it => it.counts.has(share.count) and it.has_left)
  others = open.count(it => it.counts.has(share.count) and not it.has_left)
  kept.count(it => it.is_strong() and it.candidate.counts.has(share.count))
    <= (if share.have_left <= share.free { have_left } else { 0 })
      + (if share.have_left + share.others <= share.free { others } else { 0 })
}

fn with_room(open: [Candidate], shares: [Share]) -> List<Suggestion> {
  claim every share in shares { is_within(result, open, share) }
  claim every suggestion in result { open.has(suggestion.candidate) }
  claim every candidate in open {
    if every share in shares {
      not share.drops(candidate) and not share.has_rivals_for(candidate)
    } {
      result.has(Suggestion { candidate, has_rivals: false })
    }
  }

  var kept = List<Suggestion>()
  for at, candidate in open {
    invariant every share in shares { is_within(kept, open[..at], share) }

    if shares.any(share => share.drops(candidate)) { continue }
    kept.push(Suggestion { candidate, has_rivals: shares.any(it => it.has_rivals_for(candidate)) })
  }

  kept
}

// Puts the rivals for each container in one group, where the first of them was. Any other
// suggestion is a group by itself.
pub fn with_rivals_together(all: [Suggestion]) -> List<List<Suggestion>> {
  var groups = Map<(Item, Item?), List<Suggestion>>()
  for suggestion in all {
    theory = suggestion.candidate.theory
    alone: Item? = if suggestion.has_rivals { none } else { theory.item }
    groups.get_or_insert((theory.container, alone), []).push(suggestion)
  }

  groups.values()
}

// Gives a parcel one lead at each place, with all the theories that are suggested for it there. The
// first of those is the strongest, and gives the lead its points.
pub fn leads_for(all: [Suggestion]) -> List<Lead> {
  // Each lead says that it's only a suggestion, and has 9 points only on a strong one's word.
  claim every lead in result {
    lead.reason.why is :strong_suggestion | :weak_suggestion and any suggestion in all {
      lead.reason.theories.first() == suggestion.candidate.theory
        and suggestion.candidate.destinations.get(lead.parcel) == lead.reason.scan
        and lead.reason.why.points == if suggestion.is_strong() { 9 } else { 4 }
    }
  }

  var found = Map<(Text?, Item), Lead>()
  for suggestion in all {
    theory = suggestion.candidate.theory
    why: Why = if suggestion.is_strong() { :strong_suggestion } else { :weak_suggestion }
    for parcel, scan in suggestion.candidate.destinations {
      first = Lead { parcel, reason: Reason { why, item: theory.item, scan } }
      found.get_or_insert((scan.place, parcel), first).reason.theories.push(theory)
    }
  }

  found.values()
}
