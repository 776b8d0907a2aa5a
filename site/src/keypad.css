.keypad {
  /* The keys shrink if they must, so that all eighteen of the largest track fit in one row. */
  --key: min(34px, (100cqw - 112px) / 19.6);
  container-type: inline-size;
  display: flex;
  gap: 6px 24px;
  justify-content: center;
  align-items: end;
  padding: 8px 12px 12px;
  border-top: 1px solid var(--border);
  background: var(--card);
}

.keys { display: grid; gap: 4px; text-align: center }
.keys span { color: var(--muted-foreground); font-size: 0.85rem }
.keys b { color: var(--lane-ink) }
.keys div { display: flex; gap: 4px }
.keys button { width: var(--key); min-width: 0; min-height: 34px; padding: 0; font-weight: 600 }
.keys.exactly button { width: calc(var(--key) * 1.24); min-height: 42px; border-radius: 21px; font-size: 1.15rem; font-weight: 800 }
.tools { display: flex }

@media (max-width: 640px) {
  .keypad { display: grid; justify-content: stretch; padding: 10px }
  .tools button { padding-inline: 7px }
  .keys { grid-template-columns: 6.2rem 1fr; align-items: center; text-align: start }
  .keys button, .keys.exactly button { flex: 1; width: auto; min-height: 38px; border-radius: var(--radius) }
}
