.trail { display: grid; gap: 12px }

header { display: flex; align-items: center; gap: 8px }
header h2 { flex: 1; min-width: 0; margin: 0; overflow: hidden; font-size: 1.25rem; text-overflow: ellipsis }

.summary { display: flex; gap: 8px; margin: 0 }
.summary > div { flex: 1; padding: 6px 10px; border: 1.5px solid; border-radius: 10px; color: var(--direct) }
.summary > .assumed { border-style: dashed; color: var(--assumed) }
.summary dt { color: inherit; font-size: 0.8rem; font-weight: 600 }
.summary dd { margin: 0; color: var(--foreground) }

.doubt { color: var(--assumed); text-align: end }

.stop {
  --tone: var(--direct);
  display: grid;
  grid-template-columns: auto 12px minmax(0, 1fr);
  align-items: start;
  gap: 10px;
}

.stop.assumed { --tone: var(--assumed) }
.stop > div { padding-bottom: 10px }

/* The dot's box is the line down to the next stop, which is faint once it's past the moment shown. */
.dot { position: relative; align-self: stretch; margin: 10px 0 -10px 5px; border-inline-start: 2px solid var(--tone) }
.assumed .dot { border-inline-start-style: dotted }
.later .dot { border-color: var(--rule) }

.dot::before {
  content: "";
  position: absolute;
  inset: -6px auto auto -7px;
  width: 12px;
  height: 12px;
  border: 2px solid var(--tone);
  border-radius: 50%;
  background: var(--tone);
}

.assumed .dot::before { background: var(--sheet) }
.later b { color: var(--muted-foreground); font-weight: 400 }

.where { display: flex; flex-wrap: wrap; justify-content: space-between; align-items: center; gap: 0 8px }
