// Turns a theory's trial into leads.
import ./excerpts { Index }
import ./items { Item }
import ./leads { Lead, Reason, Why }
import ./ledger { Ledger }
import ./losses { Losses }
import ./overtaking
import ./scans { Scan }
import ./trials { Trial, Verdict }

table why_for(verdict: Verdict) -> Why? {
  :supported    => :supported_theory
  :mixed        => :mixed_theory
  :possible     => :possible_theory
  :contradicted => none
}

// A theory about a container is a lead for each missing parcel that's still inside it.
pub fn from_trial(index: Index, losses: Losses, trial: Trial) -> List<Lead> {
  claim if trial.verdict() == :contradicted { result.is_empty() }
  claim every lead in result {
    losses.missing.has(lead.parcel)
      and lead.reason.theories == [trial.theory]
      and (trial.destination == lead.reason.scan or trial.strayed is not none)
      and (lead.reason.why.points >= Why.strayed.points) == (trial.verdict() == :supported)
  }

  why = why_for(trial.verdict()) else return []
  if trial.destination is none { return [] }
  (theory, item) = (trial.theory, trial.theory.item)
  destinations(index, trial, losses.moved_with(item)).map((parcel, scan) => Lead {
    parcel,
    reason: Reason { why, item, container: theory.container, scan, theories: [theory] },
  })
}

// The scan that gives the place where a theory leads, for each of the parcels that it moves.
pub fn destinations(index: Index, trial: Trial, parcels: [Item]) -> Map<Item, Scan> {
  reached = trial.destination else panic("a theory that leads nowhere has no destinations")
  strayed = trial.strayed else return Map.of(parcels, parcel => (parcel, reached))
  ledger = Ledger.after(index.for_overtaking(trial.theory, strayed).scans)
  Map.of(
    parcels,
    parcel => (parcel, overtaking.new_destination(ledger, trial, parcel) else reached),
  )
}
