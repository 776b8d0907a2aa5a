/* There's always room for the longest sentence, so that the plan below doesn't jump. */
.caption { --lines: 2; --line: 1.1875rem; display: flex; gap: 10px; align-items: center; padding: 4px 8px 4px 14px }
.caption p { flex: 1; display: flex; align-items: center; min-height: calc(var(--lines) * var(--line)); margin: 0; font-size: 0.92rem; line-height: var(--line) }
.agrees { color: var(--success); font-weight: 600 }
.disagrees { color: var(--destructive); font-weight: 600 }

@media (max-width: 640px) {
  .caption { --lines: 3; --line: 1.0625rem }
  .caption p { font-size: 0.82rem }
}

@media (max-width: 479px) { .caption { --lines: 4 } }
@media (max-width: 374px) { .caption { --lines: 5 } }
