// The lemma behind suggestions.stet.
part of suggestions

proof fn groups_are_among(open: [Candidate], count: Scan) {
  claim open.count(it => it.counts.has(count) and it.has_left)
      + open.count(it => it.counts.has(count) and not it.has_left)
    == open.count(it => it.counts.has(count))

  if open.size > 0 { groups_are_among(open[..open.size - 1], count) }
}
