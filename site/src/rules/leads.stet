// Turns clues and theories into leads, each of which is one reason to look for one parcel
// somewhere.
import ./items { Item }
import ./ledger { Ledger }
import ./partings { Clue, Parting }
import ./scans { Scan }
import ./trails
import ./trials { Trial, Verdict }

// The points are a rule of thumb for putting places in order, and aren't probabilities.
pub table Why      | points: Int {
  supported_theory | 20
  strayed          | 12
  mixed_theory     | 8
  trail_ends       | 8
  last_together    | 5
  possible_theory  | 4
  may_be_inside    | 4
  first_missed     | 3
  own_last_scan    | 2
  passed_through   | 1
}

// Only a supported theory outranks the scan at which something strayed.
claim every why: Why {
  (why.points >= Why.strayed.points) == (why is :supported_theory | :strayed)
}

claim Why.supported_theory.points > Why.strayed.points

// `item` is the parcel or a container around it, and `scan` gives the place.
pub data Reason { why: Why, item: Item, container: Item? = none, scan: Scan }

pub data Lead { parcel: Item, reason: Reason }

pub fn Lead.place(self) -> Text { @reason.scan.place else "Place not recorded" }

// A clue gives no reason that's as strong as a stray's, but for the scan at which something
// strayed.
pub spec fn is_fair(reason: Reason, parting: Parting) -> Bool {
  reason.why.points < Why.strayed.points
    or (reason.why == :strayed and parting.stray?.found.scan == reason.scan)
}

// If something has strayed, the main reason has to be that.
pub spec fn is_main(reason: Reason, parting: Parting) -> Bool {
  parting.stray is none or reason.why == :strayed
}

pub fn from_clue(ledger: Ledger, clue: Clue) -> List<Lead> {
  claim every lead in result {
    clue.parcels.has(lead.parcel) and is_fair(lead.reason, clue.parting)
  }

  // Every parcel gets a lead, and if there's a stray then it gets one for that.
  claim every parcel in clue.parcels {
    any lead in result { lead.parcel == parcel and is_main(lead.reason, clue.parting) }
  }

  reasons = reasons_for(ledger, clue.parting)
  var found = List<Lead>()
  for parcel in clue.parcels {
    found.extend(reasons.map(reason => Lead { parcel, reason }))

    // The parcel may never have gone into the container that went missing.
    if parcel != clue.parting.item and ledger.last_direct(parcel) is some(own) {
      found.push(Lead {
        parcel,
        reason: Reason { why: :own_last_scan, item: parcel, scan: own.scan },
      })
    }
  }

  found
}

fn reasons_for(ledger: Ledger, parting: Parting) -> List<Reason> {
  claim result.size > 0 and is_main(result[0], parting)
  claim every reason in result { is_fair(reason, parting) }

  (item, sure) = (parting.item, parting.stray?.found else parting.last_sure)
  container = (parting.stray?.container else parting.absence?.container)
    else return [Reason { why: :trail_ends, item, scan: sure.scan }]

  why: Why = if parting.stray is none { :last_together } else { :strayed }
  first = Reason { why, item, container, scan: sure.scan }
  var reasons: List<Reason> = [first]
  if not parting.is_certain() and ledger.last_sighting(item) is some(last) {
    reasons.push(Reason { ..first, why: :may_be_inside, scan: last.scan })
  }

  absence = parting.absence else return reasons
  reasons.push(Reason { ..first, why: :first_missed, scan: absence.noticed.scan })
  for stop in trails.stops(trails.trail(ledger.scans, item)) {
    if sure.position < stop.last.position and stop.first.position < absence.noticed.position {
      reasons.push(Reason { ..first, why: :passed_through, scan: stop.first.scan })
    }
  }

  reasons
}

table why_for(verdict: Verdict) -> Why? {
  :supported    => :supported_theory
  :mixed        => :mixed_theory
  :possible     => :possible_theory
  :contradicted => none
}

// A theory about a container is a lead for each missing parcel that's recorded inside it.
pub fn from_trial(ledger: Ledger, trial: Trial, missing: [Item]) -> List<Lead> {
  claim if trial.verdict() == :contradicted { result.is_empty() }
  claim every lead in result {
    missing.has(lead.parcel)
      and (lead.reason.why.points >= Why.strayed.points) == (trial.verdict() == :supported)
  }

  why = why_for(trial.verdict()) else return []
  scan = trial.destination else return []
  item = trial.theory.item
  reason = Reason { why, item, container: trial.theory.container, scan }
  moved = missing.filter(parcel => parcel == item or ledger.containers_around(parcel).has(item))
  moved.map(parcel => Lead { parcel, reason })
}

// Whether one lead sends the clerk to the same place for the same parcel, and at least as strongly.
pub spec fn stands_for(kept: Lead, other: Lead) -> Bool {
  kept.place() == other.place()
    and kept.parcel == other.parcel
    and kept.reason.why.points >= other.reason.why.points
}

// Keeps a parcel's best lead at each place, so that a place doesn't rise just by scanning often.
pub fn strongest(all: [Lead]) -> List<Lead> {
  claim every kept in result { all.has(kept) }
  claim every lead in all {
    any kept in result { stands_for(kept, lead) }
  }

  claim result.all_distinct(kept => (kept.place(), kept.parcel))

  ranked = all.sorted_by(it => -it.reason.why.points)
  var best = Map<(Text, Item), Lead>()
  for index, lead in ranked {
    invariant every key, kept in best { key == (kept.place(), kept.parcel) and all.has(kept) }
    invariant every _, kept in best {
      every later in index..ranked.size {
        kept.reason.why.points >= ranked[later].reason.why.points
      }
    }

    invariant every done in ranked[..index] {
      best.get((done.place(), done.parcel)) is some(kept) and stands_for(kept, done)
    }

    _ = best.get_or_insert((lead.place(), lead.parcel), lead)
  }

  prove every index, kept in best.values() { best.keys()[index] == (kept.place(), kept.parcel) }
  best.values()
}
