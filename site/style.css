@import "stet/look";

@palette { color: #c8432b; gray: warm }

:root {
  --radius: 9px;
  --font-heading: ui-rounded, "Arial Rounded MT Bold", "Trebuchet MS", var(--font-sans);
  --rail: light-dark(#c9b89c, #6b5f50);
}

html, body { background: light-dark(#f7efdf, #1a1715) }

/* Each lane has its own kind of can. `--lane` fills a shape, and `--lane-ink` is for lettering. */
.lane-0 { --lane: #cf4630; --lane-ink: light-dark(#b23520, #ff9c88) }
.lane-1 { --lane: #2380a0; --lane-ink: light-dark(#176a87, #7fcfea) }
.lane-2 { --lane: #4c8433; --lane-ink: light-dark(#3b6e24, #a1d686) }
.lane-3 { --lane: #8a56ac; --lane-ink: light-dark(#7a459d, #d1a8ee) }

.page { max-width: 1280px; margin: 0 auto; padding: 0 20px 20px }
.masthead { display: flex; flex-wrap: wrap; gap: 8px 16px; align-items: center; padding: 8px 0 }
.masthead hgroup { flex: 1 }
.masthead h1 { display: flex; gap: 8px; align-items: center; margin: 0; font-size: 1.35rem; font-weight: 800 }
.masthead hgroup p { margin: 0; color: var(--muted-foreground); font-size: 0.85rem }

.panel {
  overflow: hidden;
  border: 1px solid var(--border);
  border-radius: 14px;
  background: var(--card);
  box-shadow: 0 2px 8px rgb(90 60 20 / 0.08);
}

.panel > header { display: flex; flex-wrap: wrap; gap: 0 8px; align-items: center; justify-content: space-between; min-height: 38px; padding: 2px 8px 2px 14px }
.panel h2 { margin: 0; font-size: 1rem; font-weight: 700; white-space: nowrap }

.graph-paper {
  --line: light-dark(#e3edf3, #2a2d30);
  border-top: 1px solid var(--border);
  background: linear-gradient(var(--line) 1px, transparent 0) 0 -1px / 16px 16px,
    linear-gradient(90deg, var(--line) 1px, transparent 0) 0 0 / 16px 16px;
}

/* The key that's pressed, on the keypad or the launcher. */
:is(.keys, .starts) button[aria-pressed="true"] { background: var(--lane); border-color: var(--lane); color: white }

@media (forced-colors: active) {
  :is(.keys, .starts) button[aria-pressed="true"] { background: Highlight; border-color: Highlight; color: HighlightText }
}

/* The group of buttons whose letter has been pressed. An outline shows in high contrast too. */
.waiting { border-radius: var(--radius); outline: 2px solid var(--lane-ink); outline-offset: 2px }

.several { margin: 0; padding: 6px 14px; border-top: 1px solid var(--border); background: var(--warning-soft); font-size: 0.875rem }

.kitchen { display: grid; grid-template-columns: minmax(0, 1fr) clamp(310px, 30vw, 370px); gap: 12px 16px }
.kitchen > .main-column { display: flex; flex-direction: column; gap: 12px }

/* The side column takes its height from the main one, and the notebook scrolls inside it. */
.kitchen > .side-column { display: flex; flex-direction: column; gap: 12px; min-height: calc(100dvh - 84px); contain: size }

@media (min-width: 390px) { .masthead h1 { white-space: nowrap } }

/* The picker no longer fits beside the title, so it takes a row of its own. */
@media (max-width: 1200px) {
  .masthead nav { order: 1; width: 100% }
  .kitchen > .side-column { min-height: calc(100dvh - 130px) }
}

@media (max-width: 1000px) {
  .kitchen { display: flex; flex-direction: column; gap: 8px }
  .kitchen > .main-column, .kitchen > .side-column { display: contents }
  .drawing-board, .launcher { order: 1 }
  .coach { order: 2 }
}

@media (max-width: 640px) {
  .page { padding: 0 8px 16px }
  .masthead { gap: 0 4px; padding: 4px 0 }
  .masthead h1 { font-size: 1.05rem }
  .masthead hgroup p { font-size: 0.78rem }

  /* These buttons have room only for their icons. */
  .wordy { position: absolute; width: 1px; height: 1px; overflow: hidden; clip-path: inset(50%) }
}
