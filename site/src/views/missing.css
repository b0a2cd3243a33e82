.picker { display: grid; gap: 6px }
.picker :global(.multi-select) { max-height: 7.5rem; overflow: auto }

.picker :global(.chip) {
  background: color-mix(in srgb, var(--missing) 12%, transparent);
  color: var(--missing);
  font: 600 0.85rem var(--labels);
}
