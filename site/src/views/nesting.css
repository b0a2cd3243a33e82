.nesting { flex: 1; min-height: 0; padding: 6px 8px; container-type: inline-size }
.nesting :global(.tree-row) { position: relative; isolation: isolate }
.nesting :global(.tree-row[aria-selected="true"]) { background: color-mix(in srgb, var(--primary-text) 16%, transparent) }

.spot { display: flex; align-items: center; gap: 6px; font-size: 1.03rem; font-weight: 700 }
.spot.lost { color: var(--missing) }
