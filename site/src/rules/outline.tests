import ./examples { Step, named, scans_from, scans_in }
import ./trails

fn entry_for(name: Str, text: Str) -> Entry {
  outline(Ledger.after(scans_in(text))).get(named(name)) else panic("it isn't in the outline")
}

const loaded =
  "08:00 pack P1 BAG1 Leeds\n08:00 pack P2 BAG1\n08:10 pack BAG1 VAN1\n09:00 seen VAN1 York\n"

test "a parcel is listed where its truck is, as an assumption" {
  expect entry_for("P1", loaded).spot == :at("York")
  expect entry_for("P1", loaded).sighting.evidence == :assumed(named("VAN1"))
  expect entry_for("VAN1", loaded).sighting.evidence == :direct
  expect entry_for("VAN1", loaded).parcels == [named("P1"), named("P2")]
}

test "what was in an emptied truck is unaccounted for, until it's scanned again" {
  emptied = loaded + "09:10 empty VAN1 York\n"
  expect entry_for("P1", emptied).spot == :unaccounted
  expect entry_for("BAG1", emptied).sighting.scan.line == 3
  expect entry_for("VAN1", emptied).spot == :at("York") and entry_for("VAN1", emptied).parcels == []
  expect entry_for("P1", emptied + "10:00 seen BAG1 Hull").spot == :at("Hull")
  expect entry_for("P1", emptied + "10:00 pack P3 BAG1 Hull").spot == :at("Hull")
}

test "a bag with no place is still listed" {
  expect entry_for("BAG1", "08:00 pack P1 BAG1").spot == :unplaced
}

test "every label is listed under its holder, with a sighting from its trail" (steps: List<Step>) {
  scans = scans_from(steps)
  ledger = Ledger.after(scans)
  entries = outline(ledger)
  expect entries.size == Set.of(scans.flat_map(scan => scan.labels())).size
  for item, entry in entries {
    expect trails.trail(scans, item).has(entry.sighting)
    if entry.holder is some(holder) {
      expect ledger.contents(holder).has(item) and entries.get(holder)?.spot == entry.spot
    }
  }
}
