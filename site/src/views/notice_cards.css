.notice { display: grid; gap: 0.75rem 1.5rem; padding-top: 1rem; border-top: 1px solid var(--border); break-inside: avoid }
@container (width >= 38rem) {
  .notice:not(.crowded) { grid-template-columns: 12rem minmax(0, 1fr) }
}

.audience { display: grid; gap: 0.6rem; align-content: start; justify-items: start; overflow-wrap: anywhere }
.badge { max-width: 100%; white-space: normal }
.badges { display: flex; flex-wrap: wrap; gap: 0.3rem }
h3 { margin: 0; font: 700 1.1rem var(--font-heading) }
ul { margin: 0; padding: 0; list-style: none; font-size: 0.82rem }
.crowded { break-inside: auto }
.crowded ul { width: 100%; columns: 11rem }
.crowded li, .letter { break-inside: avoid }
mark { border-radius: 3px; color: inherit; background: color-mix(in srgb, var(--caution) 22%, transparent) }
