.timeline { padding: 8px 16px 6px }

header { display: flex; align-items: center; gap: 14px }

.transport { display: flex; gap: 2px }
.play { border-radius: 50%; background: var(--foreground); color: var(--sheet) }

.now { font: 700 1.5rem var(--labels); letter-spacing: -0.04em }
.headline { flex: 1 1 14rem; min-width: 0; overflow: hidden; text-overflow: ellipsis; white-space: nowrap }

/* The slider scrolls with the lanes, so that a scroll bar can't put them out of line. */
.chart { --lane-title: 9.5rem; --thumb: 16px; max-height: min(13.5rem, 24dvh); overflow: hidden auto }

.slider {
  position: sticky;
  top: 0;
  z-index: 2;
  display: grid;
  grid-template-columns: var(--lane-title) minmax(0, 1fr);
  align-items: center;
  background: var(--sheet);
}

.slider small { color: var(--muted-foreground); line-height: 1.2 }
.slider input { width: 100%; margin: 0 }

@media (max-width: 1100px) {
  header { flex-wrap: wrap; row-gap: 2px }
}

@media (max-width: 760px) {
  .timeline { padding-inline: 10px }
  .headline { flex-basis: 100% }
  .chart { --lane-title: 4.6rem }
  .slider small { visibility: hidden; white-space: nowrap }
}
