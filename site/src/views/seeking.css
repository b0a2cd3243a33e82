.seeking { display: flex; align-items: center; gap: 8px; margin-block: 6px 10px; outline: none }
.seeking label { flex: none; color: var(--muted-foreground) }
.seeking .input { flex: 1; min-width: 0 }
.seeking :global(input) { text-overflow: ellipsis }
.seeking :global(input::placeholder) { color: var(--foreground); font-weight: 600; opacity: 1 }
.seeking button { flex: none }
.miss { padding-bottom: 10px; color: var(--missing); font-size: 0.92rem }
