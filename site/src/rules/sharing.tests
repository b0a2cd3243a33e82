import ./examples { Step, all_named, labels, named, scans_from, scans_in }

test "the container that lost the largest share comes first" {
  scans = scans_in("""
    08:00 pack P3 VAN1
    08:00 pack P4 VAN1
    08:00 pack P5 BAG2
    08:00 pack P1 BAG1
    08:00 pack P2 BAG1
    08:10 pack BAG1 VAN1
    08:20 unpack BAG1 VAN1
    08:30 pack BAG1 VAN1
    """)
  found = shared_containers(cargoes(scans), [named("P1"), named("P2"), named("P3"), named("P5")])
  expect found.map(it => "{it.container.name} {it.missing.size}/{it.carried}")
    == ["BAG1 2/2", "VAN1 3/4"]
}

test "cargoes match a look inside every container after every scan" (steps: List<Step>) {
  scans = scans_from(steps)
  found = cargoes(scans)
  ledgers = List.filled_by(scans.size, last => Ledger.after(scans[..last + 1]))
  for container in all_named(labels) {
    for item in all_named(labels) {
      was_inside = ledgers.any(ledger => ledger.containers_around(item).has(container))
      expect (found.get(container)?.has(item) else false) == (was_inside and item.kind == :parcel)
    }
  }
}
