import ./examples { named, scans_in }

// Each sighting is written as its line, and the container that it's assumed from.
fn trail_of(name: Str, text: Str) -> List<Text> {
  trail(scans_in(text), named(name)).map(sighting => match sighting.evidence {
    :direct => "{sighting.scan.line}"
    :assumed(via) => "{sighting.scan.line} via {via.name}"
  })
}

test "a parcel inherits scans from when it's packed until it's unpacked" {
  text = """
    07:00 seen BAG1 Hull
    08:00 pack P1 BAG1
    08:10 seen VAN1 Leeds
    08:20 pack BAG1 VAN1
    09:00 seen VAN1 York
    09:10 unpack BAG1 VAN1
    09:20 seen VAN1 Hull
    09:30 unpack P1 BAG1
    09:40 seen BAG1 Leeds
    """
  expect trail_of("P1", text) == ["2", "4 via BAG1", "5 via VAN1", "6 via BAG1", "8"]
}

test "a parcel isn't assumed to be in a bag that's found empty" {
  expect trail_of("P1", "08:00 pack P1 BAG1\n09:00 empty BAG1 York\n10:00 seen BAG1 Hull") == ["1"]
}

test "a container inherits nothing from what's inside it" {
  expect trail_of("BAG1", "08:00 pack P1 BAG1\n09:00 seen P1 York") == ["1"]
}

test "a label that was never scanned has no trail" {
  expect trail_of("P2", "08:00 pack P1 BAG1") == []
}

test "assumed sightings at one place make one stop" {
  text = "08:00 pack P1 BAG1 Leeds\n08:01 pack P2 BAG1 Leeds\n08:02 pack P3 BAG1 Leeds\n09:00 seen BAG1 York"
  expect stops(trail(scans_in(text), named("P1"))).map(stop => stop.count) == [1, 2, 1]
  expect stops(trail(scans_in(text), named("BAG1"))).size == 4
}
