// Tests a theory, by playing the later scans with it and without it and seeing which add up.
import ./history { History }
import ./items { Item }
import ./ledger { Ledger }
import ./losses { Losses }
import ./mismatches { Mismatch }
import ./placings { Placing }
import ./scans { Scan }
import ./theories { Theory }

pub type Bearing = supports | neutral | against

pub type Point =
  // The scan didn't add up, and the theory makes it better.
  | explains(Mismatch)
  // The item wasn't in its recorded container, which any theory that moves it would explain.
  | fits_absence
  // The theory brings a high count closer, but all the missing parcels couldn't make it up.
  | too_many(surplus: Int, missing_count: Size)
  | clashes(Mismatch)
  // A high count supports theories about more things than it has room for.
  | crowded(room: Int, wanted: Size, unrecorded: List<Item>)
  // Everything else came out of the theory's container, and the item didn't.
  | not_scanned_out
  // The item itself was packed or unpacked, so the theory says nothing of what came after.
  | ends

pub data Finding { scan: Scan, point: Point }

pub data Trial {
  theory: Theory,
  // Where the item and the container were at the theory's moment, if those places differ.
  apart: (Text, Text)?,
  findings: List<Finding>,
  // The scan that says where the container took the item, unless the theory has ended.
  destination: Scan?,
  // The container, or one around it, if the destination is the scan at which that strayed.
  strayed: Item?,
  // The first chance that the item had to get into the container, if that's another moment.
  first_chance: Moment?,
}

pub type Verdict = supported | mixed | possible | contradicted

pub table Point.bearing(self) -> Bearing {
  :explains(_)                                         => :supports
  :fits_absence or :too_many(_, _) or :ends            => :neutral
  :clashes(_) or :crowded(_, _, _) or :not_scanned_out => :against
}

table weigh(has_support: Bool, has_objection: Bool) -> Verdict {
  true  | false => :supported
  true  | true  => :mixed
  false | false => :possible
  false | true  => :contradicted
}

pub fn Trial.verdict(self) -> Verdict {
  // A theory is supported only if it explains some scan, and nothing at all speaks against it.
  spec explains = any finding in @findings { finding.point is :explains(_) }
  spec is_opposed = @apart is not none or any finding in @findings {
    finding.point is :clashes(_) | :crowded(_, _, _) | :not_scanned_out
  }

  claim (result == :supported) == (explains and not is_opposed)
  claim (result == :contradicted) == (is_opposed and not explains)

  weigh(@has(:supports), @has(:against) or @apart is not none)
}

fn Trial.has(self, bearing: Bearing) -> Bool { @findings.any(it => it.point.bearing() == bearing) }

// The high counts that support the theory.
pub fn Trial.supporting_counts(self) -> List<Scan> {
  @findings.filter(it => it.point is :explains(:miscount(_, _))).map(it => it.scan)
}

// `record` may be an excerpt, but `losses` is from the whole history.
pub fn try_theory(theory: Theory, record: History, losses: Losses) -> Trial {
  start = theory.position_in(record)
  supposed = theory.applied_to(record)
  places = places_of(Ledger.after(record.scans[..start]), theory)
  var findings = compare(theory, record.scans, supposed, start, losses.missing.size)
  has_ended = record.scans[start..].any(scan => scan.moves(theory.item))
  if not has_ended {
    add_openings(edit findings, theory.item, record.scans, supposed, start)
  }

  (reached, strayed) = if has_ended {
    (none, none)
  } else {
    destination(theory, supposed, start, losses)
  }

  chance = first_chance(theory, record.scans, start)
  Trial {
    theory,
    apart: if places is some((here, there)) and here != there { places } else { none },
    findings: findings.sorted_by(it => it.scan.time),
    destination: reached,
    strayed,
    first_chance: if chance == theory.from { none } else { chance },
  }
}

fn compare(
  theory: Theory,
  real: [Scan],
  supposed: [Scan],
  start: Size,
  missing_count: Size,
) -> List<Finding> {
  (on_record, in_theory) = (contents_mismatches(real), contents_mismatches(supposed))
  (placed_on_record, placed_in_theory) =
    (placings.placings(real, theory.item), placings.placings(supposed, theory.item))
  var findings = List<Finding>(), has_ended = false
  for position in start..real.size {
    scan = real[position]
    is_end = not has_ended and scan.moves(theory.item)
    has_ended = has_ended or is_end

    // The theory's stand-in puts each later scan one position further on.
    found = contents_difference(on_record.get(position), in_theory.get(position + 1), missing_count)
      else place_difference(placed_on_record.get(position), placed_in_theory.get(position + 1))
    if found is some(point) {
      findings.push(Finding { scan, point })
    } else if is_end {
      findings.push(Finding { scan, point: :ends })
    }
  }

  findings
}

// What was inside a container is weighed apart from where it was, so that neither hides the other.
fn contents_mismatches(scans: [Scan]) -> Map<Int, Mismatch> {
  var found = mismatches.mismatches(scans)
  found.retain((_, mismatch) => mismatch is not :elsewhere(_, _))
  found
}

// A scan that fits neither the record nor the theory, each for its own reason, counts against.
fn contents_difference(on_record: Mismatch?, in_theory: Mismatch?, missing_count: Size) -> Point? {
  if on_record == in_theory { return none }
  if on_record is some(mismatch) and (in_theory?.extent() else 0) < mismatch.extent() {
    if mismatch.is_shortage() { return :fits_absence }
    if in_theory is none or mismatch.extent() <= missing_count { return :explains(mismatch) }
    return :too_many(mismatch.extent(), missing_count)
  }

  :clashes(try in_theory)
}

fn place_difference(on_record: Placing?, in_theory: Placing?) -> Point? {
  if on_record == in_theory { return none }
  match (try on_record, try in_theory) {
    (_, :apart(holder, place)) => :clashes(:elsewhere(holder, place))
    (:apart(holder, place), :together) => :explains(:elsewhere(holder, place))
    else => none
  }
}

// Where nobody counts, the only sign of an absence is that everything else was unpacked.
fn add_openings(
  edit findings: List<Finding>,
  item: Item,
  real: [Scan],
  supposed: [Scan],
  start: Size,
) {
  if not findings.any(it => it.point == :fits_absence)
      and left_behind(item, real, start) is some(scan) {
    findings.push(Finding { scan, point: :fits_absence })
  }

  if left_behind(item, supposed, start) is some(scan) {
    findings.push(Finding { scan, point: :not_scanned_out })
  }
}

// The first unpacking from `start` on that left the item alone in its container.
fn left_behind(item: Item, scans: [Scan], start: Size) -> Scan? {
  var ledger = Ledger.after(scans[..start])
  for scan in scans[start..] {
    ledger.add(scan)
    if scan.action is :unpacked(container)
        and ledger.holder(item) == container
        and ledger.contents(container).size == 1 {
      return scan
    }
  }

  none
}

// Also gives the thing that strayed, if that's what the scan shows.
fn destination(theory: Theory, supposed: [Scan], start: Size, losses: Losses) -> (Scan?, Item?) {
  later = supposed[start..]
  emptied = later.first_where(scan => scan.item == theory.container and scan.action == :counted(0))
  if emptied is some(scan) { return (scan, none) }
  ledger = Ledger.after(supposed)
  if losses.straying_with(ledger, theory.container) is some(parting) {
    return (parting.stray?.found.scan, parting.item)
  }

  (ledger.last_sighting(theory.container)?.scan, none)
}

// Where the item and the container were last seen, if both are known.
fn places_of(ledger: Ledger, theory: Theory) -> (Text, Text)? {
  (
    try ledger.last_sighting(theory.item)?.scan.place,
    try ledger.last_sighting(theory.container)?.scan.place,
  )
}

// The first moment, since the item was last packed, at which it and the container were at one
// place.
fn first_chance(theory: Theory, real: [Scan], start: Size) -> Moment? {
  packed =
    real[..start].find_last_where(scan => scan.item == theory.item and scan.action is :packed(_))
  var ledger = Ledger()
  for position, scan in real {
    ledger.add(scan)
    is_last_of_moment = real.get(position + 1)?.time != scan.time
    if position < (packed else 0) or not is_last_of_moment { continue }
    if places_of(ledger, theory) is some((here, there)) and here == there { return scan.time }
  }

  none
}
