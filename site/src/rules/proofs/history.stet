// Shows that settling ties only reorders the scans, and keeps them in order of time.
part of history

// `out` has the played scans, which include all before `end`, and none is later than any from
// there.
spec fn is_played(out: [Scan], played: Set<Size>, scans: [Scan], end: Int) -> Bool {
  (every position in played { position < scans.size })
    and (every position in 0..end { played.has(position) })
    and out == played.keys().map(position => scans[position])
    and is_in_order(out)
    and every scan in out {
      every later in end..scans.size { scan.time <= scans[later].time }
    }
}

proof fn plays_each_once(played: Set<Size>, scans: [Scan]) {
  require every position in played { position < scans.size }
  require every position in 0..scans.size { played.has(position) }
  claim is_permutation(played.keys().map(position => scans[position]), scans)

  in_order = played.keys().sorted()
  prove every position in in_order { range_list(0, scans.size)[position] == position }
  same_members_sorted(in_order, range_list(0, scans.size), (a, b) => a < b)
  prove in_order.map(position => scans[position]) == scans
}
