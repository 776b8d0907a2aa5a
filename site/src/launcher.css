.launcher { flex: none }
.launcher > header { padding-top: 6px }
h2 b { color: var(--lane-ink) }
.starts { display: grid; grid-template-columns: 4rem repeat(7, minmax(0, 1fr)); gap: 3px; align-items: center; margin: 4px 8px 0; padding-left: 6px }
.starts span { color: var(--muted-foreground); font-size: 0.85rem; white-space: nowrap }
.starts button { min-width: 0; min-height: 34px; padding: 0; font-weight: 600 }

/* There's always room for two lines, so that what's below doesn't jump. */
p { box-sizing: content-box; min-height: 2lh; margin: 0; padding: 6px 14px 8px; font-size: 0.875rem; line-height: 1.35 }
