section { display: grid; grid-template-columns: minmax(0, 1fr); gap: 8px; margin-top: 16px }

/* A dashed line means "not sure" everywhere on the page. */
.suggestion {
  display: grid;
  grid-template-columns: minmax(0, 1fr);
  gap: 6px;
  padding: 10px 12px 8px;
  border: 1px dashed var(--theory);
  border-radius: 10px;
}

header { display: flex; flex-wrap: wrap; align-items: baseline; gap: 2px 8px }
h3 { scroll-margin-top: 12px }
h4 { font-size: 1.05rem; overflow-wrap: anywhere }
.tag { margin-inline-start: auto; border: 1px dashed; color: var(--theory) }
footer { display: flex; justify-content: end; gap: 4px }

li { display: flex; flex-wrap: wrap; justify-content: end; align-items: center; gap: 2px 4px; padding-block: 4px; border-top: 1px solid var(--rule) }
li p { flex: 1 1 auto; overflow-wrap: anywhere }
.featured { background: color-mix(in srgb, var(--theory) 10%, transparent) }

.lead-on button { color: var(--theory); overflow-wrap: anywhere }
