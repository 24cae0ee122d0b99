figure { display: grid; gap: 0.5rem; margin: 0 }

.loom { display: grid; grid-template-columns: min(8rem, 30%) minmax(0, 1fr) min(9rem, 33%) }
svg { width: 100%; height: 100% }

.blocked { color: var(--bad) }
.losing { color: var(--caution) }
.ready { color: var(--good) }
.exempt { color: var(--quiet) }

.thread {
  fill: none;
  stroke: currentColor;
  stroke-width: 3.5;
  vector-effect: non-scaling-stroke;
  opacity: 0.75;
  cursor: pointer;
}
svg:has(.thread:hover) .thread { opacity: 0.35 }
svg:has(.thread:hover) .thread:hover { opacity: 1; stroke-width: 6 }

/* The outline keeps a band of one customer in sight. */
.band { fill: currentColor; stroke: currentColor; stroke-width: 1.5; vector-effect: non-scaling-stroke; opacity: 0.65 }
.band:hover { opacity: 1 }

.swatch { width: 1rem; height: 4px; background: currentColor }

ul { position: relative; margin: 0; padding: 0; list-style: none }
li { position: absolute; inset-inline: 0; display: flex; align-items: center; gap: 0.4rem; margin: 0 }
li span { overflow: hidden; text-overflow: ellipsis; white-space: nowrap }
.sources li { justify-content: end; padding-right: 0.5rem; border-right: 5px solid }
.ends li { padding-left: 0.5rem; border-left: 5px solid }
.dead-end { color: var(--bad) }

@media (prefers-reduced-motion: no-preference) {
  .thread { transition: d 0.5s, color 0.5s, opacity 0.15s }
  li { transition: top 0.5s, height 0.5s }
}

@media (width < 40rem) {
  li { font-size: 0.75rem; gap: 0.25rem }
}
