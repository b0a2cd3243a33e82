.entry { display: flex; flex: 1; align-items: center; gap: 6px; min-width: 0; padding-inline-end: 14px; white-space: nowrap }
.entry .label { overflow: hidden; text-overflow: ellipsis }
.entry.missing { color: var(--missing) }
.entry.supposed { color: var(--theory) }

/* A container's box is solid if it was really scanned last, and dashed if that's only assumed. */
.wall {
  --edge: 1px solid color-mix(in srgb, var(--direct) 70%, transparent);
  position: absolute;
  z-index: -1;
  inset-block: 0;
  inset-inline: calc(var(--level) * 16px + 18px) calc(var(--level) * 5px + 2px);
  border-inline: var(--edge);
  background: color-mix(in srgb, var(--direct) 4%, transparent);
  pointer-events: none;
}

.wall.assumed {
  --edge: 1px dashed color-mix(in srgb, var(--assumed) 75%, transparent);
  background: light-dark(#f2b84b1c, #f2b84b0b);
}

.wall.top { top: 2px; border-top: var(--edge); border-start-start-radius: 8px; border-start-end-radius: 8px }

.wall.bottom {
  bottom: calc(var(--level) * 1.5px);
  border-bottom: var(--edge);
  border-end-start-radius: 8px;
  border-end-end-radius: 8px;
}

.depth-1 { --level: 0 }
.depth-2 { --level: 1 }
.depth-3 { --level: 2 }

.flag { font-size: 0.78rem }
.flag.theory { padding: 0 6px; border-radius: 4px; background: var(--theory); color: var(--sheet); line-height: 1.4 }

.seen { display: flex; flex: none; align-items: center; gap: 8px; margin-inline-start: auto }
.seen time, .elsewhere { color: var(--muted-foreground); font-size: 0.85rem }
.elsewhere { max-width: 24cqw; overflow: hidden; text-overflow: ellipsis }
.fresh .seen time { color: var(--direct); font-weight: 700 }

.pips { display: flex; align-items: center; gap: 2px; color: var(--muted-foreground); font-size: 0.75rem }
.pips i { width: 7px; height: 7px; border-radius: 2px; background: light-dark(#c4ab82, #8a7858) }
.pips i.missing { background: var(--missing) }

/* In a narrow outline, the word "Assumed" keeps its room and the details give theirs up. */
@container (max-width: 440px) {
  .seen :global(.via), .supposed .flag:not(.theory) { display: none }
}
