.help { width: min(46rem, 100vw - 24px); max-width: none }
header { display: flex; align-items: center; justify-content: space-between }
h2 { margin: 0 }
h3 { margin: 16px 0 0; font-size: 1.05rem }
figure { margin: 12px 0 }
figure :global(svg) { border-radius: 10px }
figcaption { margin-top: 6px; color: var(--muted-foreground); font-size: 0.88rem }
ul { margin: 12px 0; padding-inline-start: 1.2rem }
li + li { margin-top: 4px }
