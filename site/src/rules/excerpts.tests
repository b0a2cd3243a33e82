import ./examples { all_named, counting_day, crowd, losses_in, named, scans_in, unscanned_losses }
import ./ledger { Ledger }
import ./overtaking
import ./theories { Theory }
import ./theory_leads
import ./trials

test "an excerpt has other things' scans only from while they were in a container that's counted" {
  loading = """
    06:00 pack P1 BAG1 Leeds
    06:00 pack P2 BAG2 Leeds
    06:00 pack P3 BAG1 Leeds
    07:00 pack BAG1 VAN1
    07:00 pack BAG2 VAN1
    07:30 seen P3 York
    07:40 seen BAG2 York
    """
  (last, lines): (Str, List<Int>) = each(
    ("empty VAN1", [1, 3, 4, 5, 8]),
    ("count VAN1 2", [1, 3, 4, 5, 7, 8]),
    ("count BAG1 2", [1, 3, 4, 5, 6, 8]),
  )
  record = History.of(scans_in("{loading}\n08:00 {last}"))
  theory = Theory { item: named("P1"), container: named("BAG1"), from: record.scans[0].time }
  expect Index.of(record).for_verdict(theory).scans.map(scan => scan.line) == lines
}

test "a theory about a counted container fares the same in its excerpt as in the whole history" {
  set_time_limit(120s)
  (things, losses) = (all_named(crowd), unscanned_losses(2))
  for seed in 0..1000 {
    record = counting_day(seed)
    (index, moments) = (Index.of(record), record.moments())
    counted = record.scans.filter(it => it.action is :counted(1..)).map(it => it.item)
    for container in Set.of(counted) {
      for turn, item in things.filter(it => it.fits_in(container)) {
        theory = Theory { item, container, from: moments[(seed + turn) % moments.size] }
        part = trials.try_theory(theory, index.for_verdict(theory), losses)
        whole = trials.try_theory(theory, record, losses)
        expect part.verdict() == whole.verdict()
        expect part.supporting_counts() == whole.supporting_counts()
        expect part.destination == whole.destination and part.strayed == whole.strayed
      }
    }
  }
}

test "any theory has the same trial and leads from all that's about it as from the whole history" {
  set_time_limit(120s)
  things = all_named(crowd)
  for seed in 0..600 {
    (record, missing) = (counting_day(seed), things[..2 + seed % 5])
    (index, moments, ledger) = (Index.of(record), record.moments(), Ledger.after(record.scans))
    losses = losses_in(record.scans, missing)
    for turn, item in things {
      for container in things.filter(it => item.fits_in(it)) {
        theory = Theory { item, container, from: moments[(seed + turn) % moments.size] }
        if not theory.applies_to(record) { continue }
        trial = trials.try_theory(theory, index.for_card(theory), losses)
        expect trial == trials.try_theory(theory, record, losses)
        for lead in theory_leads.from_trial(index, losses, trial) {
          overtaken = overtaking.new_destination(ledger, trial, lead.parcel)
          expect lead.reason.scan == (overtaken else trial.destination)
        }
      }
    }
  }
}
