.buttons { display: flex; flex-wrap: wrap; align-items: center; gap: 8px }
.buttons button:not(.primary, .ghost) { background: var(--sheet); box-shadow: inset 0 0 0 1px var(--rule) }
.skipped { color: var(--assumed) }

main.empty { align-content: center; justify-content: center }

.editor { width: min(62rem, 100vw - 1rem); max-width: none }

.halves { display: grid; grid-template-columns: minmax(0, 1fr) 23rem; gap: 20px }

.field {
  --code-min-height: min(24rem, 45dvh);
  --code-max-height: min(24rem, 45dvh);
}

.day-doubt { margin: 0 0 12px }
.field .day-doubt { margin: 8px 0 0 }

.problems { max-height: 6.5rem; margin: 8px 0 0; padding: 0; overflow: auto; list-style: none }
.problems b { color: var(--missing) }

aside { display: grid; align-content: start; gap: 10px; color: var(--muted-foreground); font-size: 0.9rem }
aside pre { margin: 0; color: var(--foreground); font-size: 0.85rem }
aside ul { display: grid; gap: 6px; margin: 0; padding-inline-start: 1.1rem }

footer { display: flex; flex-wrap: wrap; align-items: center; gap: 8px }
.tally { flex: 1 1 10rem; margin: 0; color: var(--muted-foreground) }

@media (max-width: 760px) {
  .halves { grid-template-columns: minmax(0, 1fr) }
  footer { position: sticky; bottom: -1.5rem; padding-block: 10px; background: var(--popover) }
}
