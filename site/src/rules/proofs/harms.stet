// The lemmas behind harms.stet.
part of harms

proof fn stays_loose(scans: [Scan], item: Item, start: Size, end: Size) {
  require start <= end <= scans.size
  require start == 0
    or (start < end and scans[start].item == item and scans[start].action is :unpacked(_))
  require every position in start..end { not puts_away(scans[position], item) }
  claim recorded_holder(scans[..end], item) is none

  if end > 0 and (start == 0 or end > start + 1) { stays_loose(scans, item, start, end - 1) }
}

// A scan that reaches a thing places it, at least until the next scan.
proof fn places_at_first(scans: [Scan], item: Item) {
  decreases Int(items.Kind.truck) - Int(item.kind)
  require last_scan_reaches(scans, item)
  claim still_places(scans, scans.size - 1, item)

  if not scans[scans.size - 1].reads(item) and recorded_holder(scans, item) is some(holder) {
    places_at_first(scans, holder)
  }
}

// A real scan can only break the chain above a thing by reading a label in that chain.
proof fn places_until_replaced(scans: [Scan], item: Item, position: Size, next: Size) {
  decreases Int(items.Kind.truck) - Int(item.kind)
  require position < next < scans.size and not unsettles(scans, next, item)
  require still_places(scans[..next], position, item)
  claim still_places(scans[..next + 1], position, item)
    or still_places(scans[..next + 1], next, item)

  if not scans[position].reads(item) and recorded_holder(scans[..next], item) is some(holder) {
    places_until_replaced(scans, holder, position, next)
  }
}

// Carries a scan that places the thing, or a later one in its stead, on to the end of the ledger.
proof fn stays_fresh(ledger: Ledger, item: Item, position: Size, end: Size) {
  decreases ledger.scans.size - end
  require position < end <= ledger.scans.size and still_places(ledger.scans[..end], position, item)
  require every later in end..ledger.scans.size { not unsettles(ledger.scans, later, item) }
  claim ledger.last_sighting(item) is some(shown) and shown.position >= position

  if end < ledger.scans.size {
    places_until_replaced(ledger.scans, item, position, end)
    is_replaced = still_places(ledger.scans[..end + 1], end, item)
    stays_fresh(ledger, item, if is_replaced { end } else { position }, end + 1)
  }
}

// With one parcel, each place has one lead, so the first place has the best.
proof fn best_lead_is_first(all: [leads.Lead], parcel: Item) {
  require all.size > 0 and every lead in all { lead.parcel == parcel }
  claim places_to_search(all, []).first() is some(first) and any best in all {
    best.place() == first.name
      and every other in all { best.reason.why.points >= other.reason.why.points }
  }

  places = places_to_search(all, [])
  prove every place in places { place.leads.size == 1 } by {
    prove place.leads[0].parcel == parcel
    prove if place.leads.size > 1 { place.leads[1].parcel == parcel }
  }

  prove every place in places {
    place.points == place.leads[0].reason.why.points and not place.is_searched
  }

  prove every index in 0..places.size { places[0].points >= places[index].points }
  prove all.has(places[0].leads[0])
}

// A lead that's covered was listed at one of the times that its place was ticked.
proof fn covers_only_what_was_listed(ticked: [Place], place: Place) {
  require every then in ticked { then.tick() returns _ }
  require every lead in place.leads { is_covered(ticked.map(it => it.tick()), place.name, lead) }
  claim every lead in place.leads {
    any then in ticked { then.name == place.name and lists(then, lead) }
  }

  ticks = ticked.map(it => it.tick())
  prove every lead in place.leads {
    any then in ticked { then.name == place.name and lists(then, lead) }
  } by {
    if ticks.find_where(it => it.place == place.name and it.covers(lead)) is some(index) {
      prove ticks[index] == ticked[index].tick()
    }
  }
}

proof fn has_one_lead_for(all: [leads.Lead], parcel: Item) {
  require all.all_distinct(lead => lead.parcel)
  claim every lead in all {
    if lead.parcel == parcel { all.filter(it => it.parcel == parcel) == [lead] }
  }

  if all.size > 0 { has_one_lead_for(all[..all.size - 1], parcel) }
}
