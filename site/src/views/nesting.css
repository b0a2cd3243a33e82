.nesting { flex: 1; min-height: 0; padding: 6px }

.spot, .entry { display: flex; flex: 1; align-items: center; gap: 6px; min-width: 0 }
.spot { font-weight: 700 }
.spot.lost, .entry.missing { color: var(--missing) }

.flag { font-size: 0.78rem }

.seen { display: flex; align-items: center; gap: 8px; margin-inline-start: auto }
.seen time { color: var(--muted-foreground); font-size: 0.85rem }
.fresh .seen time { color: var(--direct); font-weight: 700 }
.elsewhere { color: var(--muted-foreground); font-size: 0.85rem }

.pips { display: flex; align-items: center; gap: 2px; color: var(--muted-foreground); font-size: 0.75rem }
.pips i { width: 7px; height: 7px; border-radius: 2px; background: light-dark(#c4ab82, #8a7858) }
.pips i.missing { background: var(--missing) }

.entry.supposed { color: var(--theory) }
.flag.theory { padding: 0 6px; border-radius: 4px; background: var(--theory); color: var(--sheet); white-space: nowrap }
