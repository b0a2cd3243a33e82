// What a clue's leads have to keep to, said as plainly as possible. None of this runs on the page.
// The claims in clue_leads.stet and overtaking.stet hold the real code to it.
import ./items { Item }
import ./leads { Reason, Why }
import ./ledger { Ledger }
import ./meaning { is_in_order, is_recorded_inside }
import ./partings { Parting }
import ./scans { Scan }
import ./trails

// A clue gives no reason that's as strong as a stray's, but for the scan at which something
// strayed.
pub spec fn is_fair(reason: Reason, parting: Parting) -> Bool {
  reason.why.points < Why.strayed.points
    or (reason.why == :strayed and parting.stray?.found.scan == reason.scan)
}

// The scan that each of a clue's own reasons has to name, whatever kind of thing was lost.
pub spec fn is_founded(reason: Reason, ledger: Ledger, parting: Parting) -> Bool {
  reason.item == parting.item and match reason.why {
    :strayed => parting.stray?.found.scan == reason.scan
    :trail_ends | :last_together => parting.last_sure.scan == reason.scan
    :may_be_inside => ledger.last_sighting(parting.item)?.scan == reason.scan
    :first_missed => parting.absence?.noticed.scan == reason.scan
    :passed_through => parting.absence is some(absence)
      and any stop in trails.stops(trails.trail(ledger.scans, parting.item)) {
        stop.first.scan == reason.scan
          and (parting.stray?.found else parting.last_sure).position < stop.last.position
          and stop.first.position < absence.noticed.position
      }
    else => false
  }
}

// The same for a container that strayed after the lost thing did.
pub spec fn is_later_stray(reason: Reason, parting: Parting) -> Bool {
  reason.why == :strayed_later and any stray in parting.later_strays {
    reason.item == stray.item and reason.scan == stray.found.scan
  }
}

// The same for the reasons that come from the parcel's own scans, or a container's around it.
pub spec fn is_own(reason: Reason, ledger: Ledger, parcel: Item) -> Bool {
  match reason.why {
    :own_last_scan => ledger.last_direct(parcel)?.scan == reason.scan
    :scanned_since => ledger.scans.has(reason.scan)
      and reason.scan.names_place()
      and reason.scan.reads(reason.item)
      and (reason.item == parcel or is_recorded_inside(ledger.scans, parcel, reason.item))
    else => false
  }
}

// If something has strayed, the main reason has to be that.
pub spec fn is_main(reason: Reason, parting: Parting) -> Bool {
  parting.stray is none or reason.why == :strayed
}

// Whether a clue has a stray, and the parcel or a container in between was really scanned later at
// another place.
pub spec fn is_stray_overtaken(parting: Parting, scans: [Scan], parcel: Item) -> Bool {
  parting.stray?.found.scan is some(astray) and any scan in scans {
    scan.names_place()
      and astray.time < scan.time
      and astray.place != scan.place
      and any item: Item {
        scan.reads(item)
          and (item == parcel
            or (is_recorded_inside(scans, parcel, item) and item.fits_in(parting.item)))
      }
  }
}

// What each reason has to keep for `passes_over_no_real_scan`, in harms.stet.
pub spec fn is_current(reason: Reason, scans: [Scan], parcel: Item) -> Bool {
  not is_in_order(scans) or every real, scan in scans {
    if scan.names_place() and scan.reads(parcel) and reason.scan.time < scan.time {
      any since in real..scans.size {
        scans[since].place == reason.scan.place and any item: Item {
          scans[since].reads(item) and (item == parcel or is_recorded_inside(scans, parcel, item))
        }
      }
    }
  }
}
