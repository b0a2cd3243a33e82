.nesting { flex: 1; min-height: 0; padding: 6px 8px }
.nesting :global(.tree-row) { position: relative; isolation: isolate }

.spot { display: flex; align-items: center; gap: 6px; font-size: 1.03rem; font-weight: 700 }
.spot.lost { color: var(--missing) }
