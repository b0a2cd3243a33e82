.banner {
  display: flex;
  flex: none;
  align-items: center;
  gap: 8px;
  min-height: 38px;
  padding: 3px 8px 3px 16px;
  border-bottom: 1px solid var(--rule);
  color: var(--muted-foreground);
}

.banner p { flex: 1 }

.showing { background: color-mix(in srgb, var(--theory) 13%, transparent); color: var(--theory); font-weight: 600 }
