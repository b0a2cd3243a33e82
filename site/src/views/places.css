header { display: flex; justify-content: space-between; align-items: center; margin: 14px 0 4px }
h2 { margin: 0; font-size: 1.1rem }

.place {
  display: grid;
  grid-template-columns: 24px minmax(0, 1fr) auto;
  align-items: center;
  gap: 4px 10px;
  padding-block: 10px;
  border-top: 1px solid var(--rule);
}

.place h4 { font-size: 1.05rem; overflow-wrap: anywhere }
.place label { gap: 5px; color: var(--muted-foreground); font-size: 0.85rem }
.place ul, .strength, .earlier { grid-column: 2 / -1 }
.place ul { display: grid; gap: 3px; color: var(--muted-foreground); font-size: 0.9rem; line-height: 1.35 }
.earlier { color: var(--assumed); font-size: 0.9rem; line-height: 1.35; overflow-wrap: anywhere }
.place b { color: var(--foreground); font-weight: 600 }
.place [data-why$="theory"], [data-why$="theory"] b { color: var(--theory) }
.place [data-why$="suggestion"] { color: var(--theory); font-style: italic; overflow-wrap: anywhere }

.rank {
  display: grid;
  place-items: center;
  height: 24px;
  border-radius: 50%;
  background: var(--foreground);
  color: var(--sheet);
  font-size: 0.85rem;
  font-weight: 700;
}

.strength i { display: block; height: 4px; border-radius: 2px; background: var(--primary-text); transition: width 0.4s }

.searched h4 { color: var(--muted-foreground); text-decoration: line-through }
.searched .rank { background: var(--rule); color: var(--foreground) }

.nowhere { overflow-wrap: anywhere }
