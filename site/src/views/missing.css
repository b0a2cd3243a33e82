.picker { display: grid; gap: 6px }
.picker :global(.multi-select) { max-height: 7.5rem; overflow: auto }

.picker :global(.chip) {
  background: color-mix(in srgb, var(--missing) 12%, transparent);
  color: var(--missing);
  font: 600 0.85rem var(--labels);
}

.misread { display: grid; gap: 6px; max-height: 9rem; margin-bottom: 12px; overflow: auto }
.misread .alert { display: flex; flex-wrap: wrap; align-items: center; gap: 6px 10px; margin: 0 }
.misread p { flex: 1 1 14rem; margin: 0; overflow-wrap: anywhere; text-align: start }
.misread button { max-width: 100%; height: auto; white-space: normal; overflow-wrap: anywhere }
