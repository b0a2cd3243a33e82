// Turns clues and theories into leads, each of which is one reason to look for one parcel
// somewhere.
import ./excerpts { Index }
import ./items { Item }
import ./ledger { Ledger }
import ./losses { Losses }
import ./meaning { is_in_order, is_recorded_inside }
import ./partings { Clue, Parting }
import ./scans { Scan }
import ./theories { Theory }
import ./trails
import ./trials { Trial, Verdict }

// The points are a rule of thumb for putting places in order, and aren't probabilities.
pub table Why       | points: Int {
  supported_theory  | 20
  strayed           | 12
  strong_suggestion | 9
  mixed_theory      | 8
  trail_ends        | 8
  last_together     | 5
  scanned_since     | 5
  possible_theory   | 4
  weak_suggestion   | 4
  strayed_later     | 4
  may_be_inside     | 4
  first_missed      | 3
  own_last_scan     | 2
  passed_through    | 1
}

// Only a supported theory outranks the scan at which something strayed.
claim every why: Why {
  (why.points >= Why.strayed.points) == (why is :supported_theory | :strayed)
}

claim Why.supported_theory.points > Why.strayed.points

// `item` is the parcel or a container around it, and `scan` gives the place. A reason has one of
// the clerk's theories, or all that are suggested for the parcel at the place, or none.
pub data Reason {
  why: Why,
  item: Item,
  container: Item? = none,
  scan: Scan,
  theories: List<Theory> = [],
}

pub data Lead { parcel: Item, reason: Reason }

pub fn Lead.place(self) -> Text { @reason.scan.place else "Place not recorded" }

// A clue gives no reason that's as strong as a stray's, but for the scan at which something
// strayed.
pub spec fn is_fair(reason: Reason, parting: Parting) -> Bool {
  reason.why.points < Why.strayed.points
    or (reason.why == :strayed and parting.stray?.found.scan == reason.scan)
}

// The scan that each of a clue's own reasons has to name, whatever kind of thing was lost.
pub spec fn is_founded(reason: Reason, ledger: Ledger, parting: Parting) -> Bool {
  reason.item == parting.item and match reason.why {
    :strayed => parting.stray?.found.scan == reason.scan
    :trail_ends | :last_together => parting.last_sure.scan == reason.scan
    :may_be_inside => ledger.last_sighting(parting.item)?.scan == reason.scan
    :first_missed => parting.absence?.noticed.scan == reason.scan
    :passed_through => parting.absence is some(absence)
      and any stop in trails.stops(trails.trail(ledger.scans, parting.item)) {
        stop.first.scan == reason.scan
          and (parting.stray?.found else parting.last_sure).position < stop.last.position
          and stop.first.position < absence.noticed.position
      }
    else => false
  }
}

// The same for a container that strayed after the lost thing did.
pub spec fn is_later_stray(reason: Reason, parting: Parting) -> Bool {
  reason.why == :strayed_later and any stray in parting.later_strays {
    reason.item == stray.item and reason.scan == stray.found.scan
  }
}

// The same for the reasons that come from the parcel's own scans, or a container's around it.
pub spec fn is_own(reason: Reason, ledger: Ledger, parcel: Item) -> Bool {
  match reason.why {
    :own_last_scan => ledger.last_direct(parcel)?.scan == reason.scan
    :scanned_since => ledger.scans.has(reason.scan)
      and reason.scan.names_place()
      and reason.scan.reads(reason.item)
      and (reason.item == parcel or is_recorded_inside(ledger.scans, parcel, reason.item))
    else => false
  }
}

// If something has strayed, the main reason has to be that.
pub spec fn is_main(reason: Reason, parting: Parting) -> Bool {
  parting.stray is none or reason.why == :strayed
}

// Whether a clue has a stray, and the parcel or a container in between was really scanned later at
// another place.
pub spec fn is_stray_overtaken(parting: Parting, scans: [Scan], parcel: Item) -> Bool {
  parting.stray?.found.scan is some(astray) and any scan in scans {
    scan.names_place()
      and astray.time < scan.time
      and astray.place != scan.place
      and any item: Item {
        scan.reads(item)
          and (item == parcel
            or (is_recorded_inside(scans, parcel, item) and item.fits_in(parting.item)))
      }
  }
}

// What each reason has to keep for `passes_over_no_real_scan`, in harms.stet.
pub spec fn is_current(reason: Reason, scans: [Scan], parcel: Item) -> Bool {
  not is_in_order(scans) or every real, scan in scans {
    if scan.names_place() and scan.reads(parcel) and reason.scan.time < scan.time {
      any since in real..scans.size {
        scans[since].place == reason.scan.place and any item: Item {
          scans[since].reads(item) and (item == parcel or is_recorded_inside(scans, parcel, item))
        }
      }
    }
  }
}

pub fn from_clue(ledger: Ledger, clue: Clue) -> List<Lead> {
  claim every lead in result {
    clue.parcels.has(lead.parcel) and is_fair(lead.reason, clue.parting)
  }

  // Every parcel gets a lead, and it gets one for a stray just when no later scan overtook that.
  claim every parcel in clue.parcels {
    any lead in result {
      lead.parcel == parcel
        and (is_main(lead.reason, clue.parting)
          or is_stray_overtaken(clue.parting, ledger.scans, parcel))
    }
  }

  claim every lead in result {
    if lead.reason.why == :strayed {
      not is_stray_overtaken(clue.parting, ledger.scans, lead.parcel)
    }
  }

  claim every lead in result { is_current(lead.reason, ledger.scans, lead.parcel) }
  claim every lead in result {
    is_founded(lead.reason, ledger, clue.parting)
      or is_later_stray(lead.reason, clue.parting)
      or is_own(lead.reason, ledger, lead.parcel)
  }

  reasons = reasons_for(ledger, clue.parting)
  var found = List<Lead>()
  for parcel in clue.parcels {
    // These come first, so that a real scan wins a tie with "may still be in" at the same place.
    found.extend(later_strays(ledger, clue.parting, parcel).map(reason => Lead { parcel, reason }))
    current = still_current(ledger, reasons, parcel, clue.parting)
    spec first = found.size
    found.extend(current.map(reason => Lead { parcel, reason }))
    prove found[first].parcel == parcel and found[first].reason == current[0]

    // The parcel may never have gone into the container that went missing.
    if parcel != clue.parting.item and ledger.last_direct(parcel) is some(own) {
      found.push(Lead {
        parcel,
        reason: Reason { why: :own_last_scan, item: parcel, scan: own.scan },
      })
    }
  }

  found
}

fn later_strays(ledger: Ledger, parting: Parting, parcel: Item) -> List<Reason> {
  claim every reason in result { is_later_stray(reason, parting) }
  claim every reason in result { is_current(reason, ledger.scans, parcel) }

  parting.later_strays
    .filter(it => not has_moved_on(inside_of(ledger, it.item, parcel), ledger.scans, it.found.scan))
    .map(it => Reason {
      why: :strayed_later,
      item: it.item,
      container: it.container,
      scan: it.found.scan,
    })
}

// The parcel, and the containers between it and an outer one.
fn inside_of(ledger: Ledger, outer: Item, parcel: Item) -> List<Item> {
  [parcel] + ledger.containers_around(parcel).filter(it => it.fits_in(outer))
}

// The reasons come from the scans of the thing that was lost, and the parcel or a container in
// between may have really been scanned since. That scan then takes over from the main reason.
fn still_current(
  ledger: Ledger,
  reasons: [Reason],
  parcel: Item,
  parting: Parting,
) -> List<Reason> {
  proved require reasons.size > 0 and every reason in reasons { is_fair(reason, parting) }
  claim every reason in result {
    reasons.has(reason) or (reason.why == :scanned_since and is_own(reason, ledger, parcel))
  }

  claim every reason in result { is_current(reason, ledger.scans, parcel) }
  claim result.size > 0
  claim if is_stray_overtaken(parting, ledger.scans, parcel) {
    every reason in result { reason.why != :strayed }
  } else if reasons[0].why == :strayed {
    result[0] == reasons[0]
  }

  inside = inside_of(ledger, parting.item, parcel)
  position = ledger.scans.find_last_where(it => locates(it, inside)) else return reasons.list()
  latest = ledger.scans[position]
  item = inside.first_where(it => latest.reads(it)) else panic("the scan read one of these")
  current = reasons.filter(reason => not is_overtaken(reason, latest, ledger.scans, inside))
  if not is_overtaken(reasons[0], latest, ledger.scans, inside) { return current }
  [Reason { why: :scanned_since, item, container: parting.item, scan: latest }] + current
}

// A place can come back into a clue's reasons, but a stray that's been overtaken stays so.
fn is_overtaken(reason: Reason, latest: Scan, scans: [Scan], inside: [Item]) -> Bool {
  if reason.why == :strayed {
    has_moved_on(inside, scans, reason.scan)
  } else {
    is_later_elsewhere(latest, reason.scan)
  }
}

// Whether any of these things was really scanned after `astray`, and at another place.
fn has_moved_on(inside: [Item], scans: [Scan], astray: Scan) -> Bool {
  scans.any(scan => is_later_elsewhere(scan, astray) and locates(scan, inside))
}

fn is_later_elsewhere(scan: Scan, other: Scan) -> Bool {
  other.time < scan.time and other.place != scan.place
}

fn locates(scan: Scan, things: [Item]) -> Bool {
  scan.names_place() and things.any(item => scan.reads(item))
}

fn reasons_for(ledger: Ledger, parting: Parting) -> List<Reason> {
  claim result.size > 0 and is_main(result[0], parting)
  claim every reason in result { is_fair(reason, parting) }
  claim every reason in result { is_founded(reason, ledger, parting) }

  (item, sure) = (parting.item, parting.stray?.found else parting.last_sure)
  container = (parting.stray?.container else parting.absence?.container)
    else return [Reason { why: :trail_ends, item, scan: sure.scan }]

  why: Why = if parting.stray is none { :last_together } else { :strayed }
  first = Reason { why, item, container, scan: sure.scan }
  var reasons: List<Reason> = [first]
  if not parting.is_certain() and ledger.last_sighting(item) is some(last) {
    reasons.push(Reason { ..first, why: :may_be_inside, scan: last.scan })
  }

  absence = parting.absence else return reasons
  reasons.push(Reason { ..first, why: :first_missed, scan: absence.noticed.scan })
  for stop in trails.stops(trails.trail(ledger.scans, item)) {
    if sure.position < stop.last.position and stop.first.position < absence.noticed.position {
      reasons.push(Reason { ..first, why: :passed_through, scan: stop.first.scan })
    }
  }

  reasons
}

table why_for(verdict: Verdict) -> Why? {
  :supported    => :supported_theory
  :mixed        => :mixed_theory
  :possible     => :possible_theory
  :contradicted => none
}

// A theory about a container is a lead for each missing parcel that's still inside it.
pub fn from_trial(index: Index, losses: Losses, trial: Trial) -> List<Lead> {
  claim if trial.verdict() == :contradicted { result.is_empty() }
  claim every lead in result {
    losses.missing.has(lead.parcel)
      and lead.reason.theories == [trial.theory]
      and (trial.destination == lead.reason.scan or trial.strayed is not none)
      and (lead.reason.why.points >= Why.strayed.points) == (trial.verdict() == :supported)
  }

  why = why_for(trial.verdict()) else return []
  if trial.destination is none { return [] }
  (theory, item) = (trial.theory, trial.theory.item)
  destinations(index, trial, losses.moved_with(item)).map((parcel, scan) => Lead {
    parcel,
    reason: Reason { why, item, container: theory.container, scan, theories: [theory] },
  })
}

// The scan that gives the place where a theory leads, for each of the parcels that it moves.
pub fn destinations(index: Index, trial: Trial, parcels: [Item]) -> Map<Item, Scan> {
  reached = trial.destination else panic("a theory that leads nowhere has no destinations")
  strayed = trial.strayed else return Map.of(parcels, parcel => (parcel, reached))
  ledger = Ledger.after(index.for_overtaking(trial.theory, strayed).scans)
  Map.of(parcels, parcel => (parcel, overtaking(ledger, trial, parcel) else reached))
}

// If a theory leads to a stray, a later scan of something in between takes over, as for a clue.
pub fn overtaking(ledger: Ledger, trial: Trial, parcel: Item) -> Scan? {
  (strayed, astray, theory) = (try trial.strayed, try trial.destination, trial.theory)
  moved = [parcel] + ledger.containers_around(parcel).filter(it => not theory.item.fits_in(it))
  carriers = [theory.container] + ledger.containers_around(theory.container)
  inside = moved + carriers.filter(it => it.fits_in(strayed))
  if not has_moved_on(inside, ledger.scans, astray) { return none }
  ledger.scans.last_where(it => locates(it, inside))
}

// Whether one lead sends the clerk to the same place for the same parcel, and at least as strongly.
pub spec fn stands_for(kept: Lead, other: Lead) -> Bool {
  kept.place() == other.place()
    and kept.parcel == other.parcel
    and kept.reason.why.points >= other.reason.why.points
}

// Keeps a parcel's best lead at each place, so that a place doesn't rise just by scanning often.
pub fn strongest(all: [Lead]) -> List<Lead> {
  claim every kept in result { all.has(kept) }
  claim every lead in all {
    any kept in result { stands_for(kept, lead) }
  }

  claim result.all_distinct(kept => (kept.place(), kept.parcel))

  ranked = all.sorted_by(it => -it.reason.why.points)
  var best = Map<(Text, Item), Lead>()
  for index, lead in ranked {
    invariant every key, kept in best { key == (kept.place(), kept.parcel) and all.has(kept) }
    invariant every _, kept in best {
      every later in index..ranked.size {
        kept.reason.why.points >= ranked[later].reason.why.points
      }
    }

    invariant every done in ranked[..index] {
      best.get((done.place(), done.parcel)) is some(kept) and stands_for(kept, done)
    }

    _ = best.get_or_insert((lead.place(), lead.parcel), lead)
  }

  prove every index, kept in best.values() { best.keys()[index] == (kept.place(), kept.parcel) }
  best.values()
}
