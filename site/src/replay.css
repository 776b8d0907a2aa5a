.caption { display: flex; gap: 10px; align-items: center; min-height: 42px; padding: 4px 8px 4px 14px }
.caption p { flex: 1; margin: 0; font-size: 0.92rem }
.agrees { color: var(--success); font-weight: 600 }
.disagrees { color: var(--destructive); font-weight: 600 }

/* There's always room for the longest sentence, so that the plan below doesn't jump. */
@media (max-width: 640px) {
  .caption { min-height: 62px }
  .caption p { font-size: 0.82rem; line-height: 1.3 }
}
