nav { display: flex; flex-wrap: wrap; gap: 4px 16px; align-items: center; justify-content: center; outline: none }
.numbers { display: flex; align-items: center }
.track-number { display: flex; gap: 5px; align-items: center; justify-content: center; min-width: 5.6rem; font-weight: 600 }
.track-number :global(svg) { color: var(--success) }
.mode { font-size: 0.875rem; font-weight: 600; white-space: nowrap }
