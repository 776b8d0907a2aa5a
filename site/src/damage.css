.damage { display: flex; gap: 4px; align-items: center; margin-bottom: 8px; padding: 2px 4px 2px 14px; border: 1px solid var(--warning) }
p { flex: 1; margin: 0; font-size: 0.875rem }

@media (max-width: 640px) {
  p { font-size: 0.8rem }
}
