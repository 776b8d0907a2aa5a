.finish {
  display: flex;
  flex-wrap: wrap;
  gap: 10px 20px;
  align-items: center;
  justify-content: space-between;
  min-height: 86px;
  padding: 12px 18px;
  border-top: 1px solid var(--border);
  background: var(--success-soft);
}

h3 { margin: 0; color: var(--success); font-size: 1.35rem; font-weight: 800 }
p { margin: 0 }
.bouncing { display: flex; flex: 1; flex-wrap: wrap; gap: 2px; justify-content: center; min-width: 9rem }
.bouncing span { display: flex }

@media (prefers-reduced-motion: no-preference) {
  .bouncing span { animation: bounce 0.9s 3 }
}

@keyframes bounce {
  0%, 60% { translate: 0 0; animation-timing-function: ease-out }
  30% { translate: 0 -16px; animation-timing-function: ease-in }
  78% { translate: 0 -5px; animation-timing-function: ease-in }
}
