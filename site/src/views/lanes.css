.lane { display: grid; grid-template-columns: var(--lane-title) minmax(0, 1fr); align-items: center }
.lane + .lane { border-top: 1px solid color-mix(in srgb, var(--rule) 55%, transparent) }
.lane button { display: block; overflow: hidden; color: var(--missing); text-align: start; text-overflow: ellipsis }
.lane.supposed { --assumed: var(--theory) }
.supposed :is(button, small) { color: var(--theory) }
.lane small { font: 0.8rem var(--font-sans); color: var(--muted-foreground) }

.track { position: relative; height: 42px; margin-inline: calc(var(--thumb) / 2); cursor: pointer }
.track > * { position: absolute; top: 50%; pointer-events: none }

.dot { width: 9px; height: 9px; border: 1.5px solid var(--assumed); border-radius: 50%; background: var(--sheet) }
.dot.direct { width: 12px; height: 12px; border: 0; background: var(--direct) }
.track .dot { z-index: 1; translate: -50% -50% }

.leg { border-top: 2px dotted var(--assumed); translate: 0 -50% }
.leg.direct { border-top: 2px solid var(--direct) }

.gap {
  height: 12px;
  border-inline-end: 3px solid var(--missing);
  background: color-mix(in srgb, var(--missing) 15%, transparent);
}

.track .gap { translate: 0 -50% }

/* A mark at a single step has to show from behind its dot, and fit the margin at the last step. */
.track .instant { min-width: var(--thumb); height: var(--thumb); translate: -50% -50% }

.track .playhead { top: 0; height: 100%; width: 16px; background: color-mix(in srgb, var(--primary-text) 16%, transparent); translate: -50% }

.track .place {
  top: 2px;
  overflow: hidden;
  color: var(--muted-foreground);
  font-size: 11px;
  line-height: 13px;
  text-overflow: ellipsis;
  white-space: nowrap;
  translate: -4px;
}

.track .below { top: 27px }
.track .at-edge { min-width: max-content; translate: calc(4px - 100%) }

.legend { display: flex; flex-wrap: wrap; gap: 0 14px; color: var(--muted-foreground); font-size: 0.85rem }
.legend li { display: flex; align-items: center; gap: 6px }
.legend .gap { width: 22px }

/* A phone has no room for names along a lane, and the trail gives them. */
@media (max-width: 760px) {
  .track { height: 26px }
  .track .place, .lane.supposed small { display: none }
}
