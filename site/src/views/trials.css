.trial, .set-aside {
  display: grid;
  gap: 8px;
  margin-bottom: 10px;
  padding: 10px 12px 6px;
  border: 1px solid var(--rule);
  border-radius: 10px;
}

.set-aside { border-style: dashed }
.shown { border-color: var(--theory); box-shadow: 0 0 0 3px color-mix(in srgb, var(--theory) 15%, transparent) }

header { display: flex; flex-wrap: wrap; align-items: baseline; gap: 2px 8px }
h4 { color: var(--theory); font-size: 1.05rem; overflow-wrap: anywhere }

.verdict { margin-inline-start: auto; background: var(--muted-foreground); color: var(--sheet) }
.verdict[data-verdict="supported"] { background: var(--direct) }
.verdict[data-verdict="mixed"] { background: var(--assumed) }
.verdict[data-verdict="contradicted"] { background: var(--missing) }

.findings { display: grid; gap: 6px }
.findings li { display: flex; gap: 8px }

.bearing { color: var(--muted-foreground) }
.bearing[data-bearing="supports"] { color: var(--direct) }
.bearing[data-bearing="against"] { color: var(--missing) }

.chance { display: flex; align-items: center; gap: 8px; padding: 6px 6px 6px 10px; border-radius: 8px; background: var(--paper) }
.chance p { flex: 1 }
.chance button { background: var(--theory); color: var(--sheet) }

footer { display: flex; justify-content: end; gap: 4px }
