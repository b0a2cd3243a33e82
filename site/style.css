@import "stet/look";

@palette { color: #1f6f78; gray: warm; buttons: ink }

/* Four colors carry the page's meaning, and each also has a shape or a word of its own. */
:root {
  --direct: light-dark(#0b7256, #5fd0ad);
  --assumed: light-dark(#8f5a00, #f2b84b);
  --missing: light-dark(#c02f1d, #ff8a78);
  --theory: light-dark(#6b3fc9, #b9a0ff);
  --paper: light-dark(#f1ece2, #14171a);
  --sheet: light-dark(#fffdf9, #1e2226);
  --rule: light-dark(#ded6c7, #363c42);
  --labels: ui-monospace, "SF Mono", "Cascadia Mono", Menlo, Consolas, "DejaVu Sans Mono", monospace;
  --font-size: 14px;
  --radius: 8px;
}

body { background: var(--paper) }

time { font-variant-numeric: tabular-nums; white-space: nowrap }

.panel {
  min-width: 0;
  overflow: clip;
  background: var(--sheet);
  border: 1px solid var(--rule);
  border-radius: 12px;
}

.label { font-family: var(--labels); font-weight: 600; white-space: nowrap }

.tag {
  padding: 1px 8px;
  border-radius: 99px;
  font-size: 0.78rem;
  font-weight: 600;
  line-height: 1.4;
  white-space: nowrap;
}

.tag.direct { background: var(--direct); color: var(--sheet) }
.tag.assumed { padding-inline: 0; color: var(--assumed); font-style: italic; font-weight: 500 }

.panel h3 {
  margin: 0;
  color: var(--muted-foreground);
  font-size: 0.78rem;
  font-weight: 700;
  letter-spacing: 0.06em;
  text-transform: uppercase;
}

.panel :is(p, h4) { margin: 0 }

.bare { margin: 0; padding: 0; list-style: none }

.hint { color: var(--muted-foreground); font-size: 0.92rem }
