.app {
  display: grid;
  grid-template: auto minmax(0, 1fr) / minmax(0, 1fr);
  gap: 12px;
  max-width: 1800px;
  height: 100dvh;
  min-height: 720px;
  margin-inline: auto;
  padding: 12px 16px 16px;
}

.masthead { display: flex; flex-wrap: wrap; align-items: center; gap: 8px 12px }
.masthead hgroup { display: block; flex: 1 1 14rem }
.masthead h1 { font-size: 1.3rem; line-height: 1.2; letter-spacing: -0.02em }
.masthead p { margin: 0; color: var(--muted-foreground); font-size: 0.92rem }

main {
  display: grid;
  grid-template: auto minmax(0, 1fr) / minmax(0, 1.25fr) minmax(0, 1fr) minmax(0, 0.9fr);
  gap: 12px;
}

main > section { display: flex; flex-direction: column; min-height: 0 }

.across { grid-column: 1 / -1 }

.scrolls { flex: 1; min-height: 0; padding: 12px 16px; overflow: auto }

.tabs { flex: none; margin: 0; padding-inline: 16px }

/* On a smaller screen the panels wrap, and the page itself scrolls. */
@media (max-width: 1100px) {
  .app { height: auto; min-height: 100dvh }
  main { grid-template: auto / repeat(2, minmax(0, 1fr)) }
  main > section { height: min(38rem, 75dvh) }
  main > .result { grid-column: 1 / -1; height: auto }
}

@media (max-width: 760px) {
  .app { padding: 10px 8px }
  main { grid-template-columns: minmax(0, 1fr) }
}
