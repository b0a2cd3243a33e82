import ./examples { named, scans_in }

test "packing a parcel into a second bag takes it out of the first" {
  ledger = Ledger.after(scans_in("08:00 pack P1 BAG1\n08:01 pack P2 BAG1\n08:02 pack P1 BAG2"))
  expect ledger.contents(named("BAG1")) == [named("P2")]
  expect ledger.contents(named("BAG2")) == [named("P1")]
}

test "a parcel that's unpacked from the wrong bag is out of the right one too" {
  ledger = Ledger.after(scans_in("08:00 pack P1 BAG1\n08:01 unpack P1 BAG2"))
  expect ledger.holder(named("P1")) is none
}

test "an emptied cage loses its bags, and they keep their parcels" {
  scans =
    scans_in("08:00 pack P1 BAG1\n08:01 pack BAG1 CAGE1\n08:02 count CAGE1 5\n08:03 empty CAGE1")
  expect Ledger.after(scans[..3]).containers_around(named("P1")) == [named("BAG1"), named("CAGE1")]
  expect Ledger.after(scans).containers_around(named("P1")) == [named("BAG1")]
}
