// Finds the containers that several missing parcels have been inside.
import ./items { Item }
import ./ledger { Ledger }
import ./scans { Scan }

// `carried` counts every parcel that has been in the container, missing or not.
pub data Shared { container: Item, missing: List<Item>, carried: Size }
  where 2 <= @missing.size <= @carried

// The parcels that each container has ever been recorded as holding, at any depth.
pub fn cargoes(scans: [Scan]) -> Map<Item, Set<Item>> {
  var ledger = Ledger(), found = Map<Item, Set<Item>>()
  for scan in scans {
    ledger.add(scan)
    if scan.action is not :packed(_) { continue }
    parcels = parcels_in(ledger, scan.item)
    for container in ledger.containers_around(scan.item) {
      for parcel in parcels { found.get_or_insert(container, Set()).add(parcel) }
    }
  }

  found
}

fn parcels_in(ledger: Ledger, item: Item) -> List<Item> {
  if item.kind == :parcel { return [item] }
  ledger.contents(item).flat_map(inner => parcels_in(ledger, inner))
}

// A bag that lost all it had says more than a truck that lost a few, so the largest share is first.
pub fn shared_containers(carried: Map<Item, Set<Item>>, missing: [Item]) -> List<Shared> {
  var found = List<Shared>()
  for container, parcels in carried {
    lost = parcels.keys().filter(parcel => missing.has(parcel))
    if lost.size >= 2 {
      found.push(Shared { container, missing: lost, carried: parcels.size })
    }
  }

  found.sorted_by(
    it => (-it.missing.size * 1_000_000 / it.carried, -it.missing.size, Int(it.container.kind))
  )
}
