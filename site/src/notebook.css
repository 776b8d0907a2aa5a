.notebook { display: flex; flex-direction: column; min-height: 0 }

/* In Roll your own the heading takes two lines, and a long list mustn't squeeze it. */
.notebook > header { flex: none; padding-block: 11px 7px }

ol { position: relative; margin: 0; padding: 0; overflow: auto; border-top: 1px solid var(--border); list-style: none }
li { margin: 0 }
li + li { border-top: 1px solid var(--border) }
.count { font-weight: 600 }
.nothing { margin: 0; padding: 12px 14px; font-size: 0.875rem }

.entry {
  display: grid;
  grid-template-columns: 22px 1fr auto;
  gap: 1px 10px;
  align-items: center;
  width: 100%;
  height: 100%;
  padding: 7px 12px;
  border-radius: 0;
  font-size: 0.875rem;
  text-align: start;
  outline-offset: -3px;
}

.entry:hover { background: var(--muted) }
.entry[aria-pressed="true"] {
  background: color-mix(in srgb, var(--glass) 13%, var(--card));
  box-shadow: inset 4px 0 var(--glass);
}

.entry :global(.marble-icon) { grid-row: 1 / 3 }
.route { grid-column: 2; color: var(--muted-foreground); font-size: 0.8rem }
.turn { color: var(--foreground) }
.tag { padding: 0 2px; border-radius: 4px; color: var(--lane-ink) }
.tag.chosen { background: var(--lane); color: white }

.tick { display: flex; grid-area: 1 / 3 / 3; color: var(--rail); font-size: 1.2rem }
.tick.agrees { color: var(--success) }
.tick.disagrees { color: var(--destructive) }

/* A pressed button's colors aren't forced, so it has to choose the person's own for all its words. */
@media (forced-colors: active) {
  .entry[aria-pressed="true"] { background: Highlight; color: HighlightText; outline-color: HighlightText; box-shadow: none }
  .entry[aria-pressed="true"] :is(.route, .turn, .tag, .tick) { color: inherit }
  .entry[aria-pressed="true"] .tag.chosen { background: HighlightText; color: Highlight }
}

/* With one column, the notebook is a strip between the side view and the plan. */
@media (max-width: 1000px) {
  ol { display: flex; scroll-snap-type: x proximity }
  li { flex: 0 0 min(78%, 21rem); scroll-snap-align: center }
  li + li { border-top: 0; border-inline-start: 1px solid var(--border) }
}
