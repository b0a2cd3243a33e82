// The lemmas behind suggestions.stet.
part of suggestions

proof fn keeps_those_with_room(
  found: [Candidate],
  all: [Room],
  open: [Candidate],
  shares: [Share],
  kept: [Suggestion],
) {
  require every share in shares {
    any room in all {
      share.count == room.count
        and share.free == room.size - room.supposed.size
        and share.have_left == open.count(it => it.counts.has(room.count) and it.has_left)
        and share.others == open.count(it => it.counts.has(room.count) and not it.has_left)
    }
  }

  require every room in all {
    open.count(it => it.counts.has(room.count)) <= found.count(it => it.counts.has(room.count))
  }

  require every candidate in open {
    if every share in shares {
      not share.drops(candidate) and not share.has_rivals_for(candidate)
    } {
      kept.has(Suggestion { candidate, has_rivals: false })
    }
  }

  claim every candidate in open {
    if has_room_to_spare(candidate, found, all) {
      kept.has(Suggestion { candidate, has_rivals: false })
    }
  }
}
