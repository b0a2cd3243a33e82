.clues { display: grid; gap: 20px }
.clues section { display: grid; gap: 8px }

.parting { display: grid; gap: 6px; padding: 10px 12px; border: 1px solid var(--rule); border-radius: 10px }
.parting h4 { font-size: 1rem; font-weight: 500 }

/* The two ends of a parting are joined by a broken line, from the sure end to the doubtful one. */
.gap { display: grid; grid-template-columns: auto minmax(1.5rem, 1fr) auto; gap: 10px }
.gap::before { content: ""; grid-area: 1 / 2; margin-top: 0.7em; border-top: 2px dashed var(--missing) }
.gap .stop:first-child { grid-area: 1 / 1 }
.gap .stop:last-child { grid-area: 1 / 3; text-align: end }

.stop { display: grid; align-content: start }
.stop small { color: var(--muted-foreground); overflow-wrap: anywhere }

.shared { display: grid; grid-template-columns: auto auto 1fr auto; gap: 6px 8px }
.shared li { display: grid; grid-column: 1 / -1; grid-template-columns: subgrid; place-items: center start }
.share { color: var(--muted-foreground); font-size: 0.88rem }

.bar { width: 100%; height: 8px; overflow: hidden; border-radius: 4px; background: var(--rule) }
.bar i { display: block; height: 100%; background: var(--missing) }

.oddities li { display: flex; align-items: baseline; gap: 10px; padding-bottom: 6px }
