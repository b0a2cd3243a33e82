// Turns a clue into leads.
import ./items { Item }
import ./lead_specs {
  is_current, is_fair, is_founded, is_later_stray, is_main, is_own, is_stray_overtaken,
}
import ./leads { Lead, Reason, Why }
import ./ledger { Ledger }
import ./overtaking
import ./partings { Clue, Parting }
import ./trails

pub fn from_clue(ledger: Ledger, clue: Clue) -> List<Lead> {
  claim every lead in result {
    clue.parcels.has(lead.parcel) and is_fair(lead.reason, clue.parting)
  }

  // Every parcel gets a lead, and it gets one for a stray just when no later scan overtook that.
  claim every parcel in clue.parcels {
    any lead in result {
      lead.parcel == parcel
        and (is_main(lead.reason, clue.parting)
          or is_stray_overtaken(clue.parting, ledger.scans, parcel))
    }
  }

  claim every lead in result {
    if lead.reason.why == :strayed {
      not is_stray_overtaken(clue.parting, ledger.scans, lead.parcel)
    }
  }

  claim every lead in result { is_current(lead.reason, ledger.scans, lead.parcel) }
  claim every lead in result {
    is_founded(lead.reason, ledger, clue.parting)
      or is_later_stray(lead.reason, clue.parting)
      or is_own(lead.reason, ledger, lead.parcel)
  }

  reasons = reasons_for(ledger, clue.parting)
  var found = List<Lead>()
  for parcel in clue.parcels {
    // These come first, so that a real scan wins a tie with "may still be in" at the same place.
    later = later_stray_reasons(ledger, clue.parting, parcel)
    found.extend(later.map(reason => Lead { parcel, reason }))
    current = overtaking.reasons_left(ledger, reasons, parcel, clue.parting)
    spec first = found.size
    found.extend(current.map(reason => Lead { parcel, reason }))
    prove found[first].parcel == parcel and found[first].reason == current[0]

    // The parcel may never have gone into the container that went missing.
    if parcel != clue.parting.item and ledger.last_direct(parcel) is some(own) {
      found.push(Lead {
        parcel,
        reason: Reason { why: :own_last_scan, item: parcel, scan: own.scan },
      })
    }
  }

  found
}

fn later_stray_reasons(ledger: Ledger, parting: Parting, parcel: Item) -> List<Reason> {
  claim every reason in result { is_later_stray(reason, parting) }
  claim every reason in result { is_current(reason, ledger.scans, parcel) }

  overtaking.strays_left(ledger, parting.later_strays, parcel).map(stray => Reason {
    why: :strayed_later,
    item: stray.item,
    container: stray.container,
    scan: stray.found.scan,
  })
}

fn reasons_for(ledger: Ledger, parting: Parting) -> List<Reason> {
  claim result.size > 0 and is_main(result[0], parting)
  claim every reason in result { is_fair(reason, parting) }
  claim every reason in result { is_founded(reason, ledger, parting) }

  (item, sure) = (parting.item, parting.stray?.found else parting.last_sure)
  container = (parting.stray?.container else parting.absence?.container)
    else return [Reason { why: :trail_ends, item, scan: sure.scan }]

  why: Why = if parting.stray is none { :last_together } else { :strayed }
  first = Reason { why, item, container, scan: sure.scan }
  var reasons: List<Reason> = [first]
  if not parting.is_certain() and ledger.last_sighting(item) is some(last) {
    reasons.push(Reason { ..first, why: :may_be_inside, scan: last.scan })
  }

  absence = parting.absence else return reasons
  reasons.push(Reason { ..first, why: :first_missed, scan: absence.noticed.scan })
  for stop in trails.stops(trails.trail(ledger.scans, item)) {
    if sure.position < stop.last.position and stop.first.position < absence.noticed.position {
      reasons.push(Reason { ..first, why: :passed_through, scan: stop.first.scan })
    }
  }

  reasons
}
