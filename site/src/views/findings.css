.findings { display: grid; gap: 0.75rem }
@container (width >= 40rem) {
  .findings { grid-template-columns: 1fr 1fr }
  .losses { grid-column: 1 / -1 }
  .losses ul { grid-template-columns: 1fr 1fr; column-gap: 2.75rem }
}

.finding {
  --accent-line: var(--bad);
  display: flex;
  flex-direction: column;
  gap: 0.5rem;
  padding: 0.8rem 1rem;
  border: 1px solid color-mix(in srgb, var(--accent-line) 30%, var(--border));
  border-radius: var(--radius);
  background: color-mix(in srgb, var(--accent-line) 4%, var(--card));
  outline: none;
}
.losses { --accent-line: var(--caution) }
.clear { --accent-line: var(--good) }

h2 { display: flex; align-items: center; gap: 0.5rem; margin: 0; font-size: 1.15rem }
h2 :global(svg) { color: var(--accent-line) }
.count { margin-left: auto; font: 600 1rem var(--font-sans) }

ul { display: grid; gap: 0.35rem; margin: 0; padding: 0; list-style: none }
li, p { margin: 0; font-size: 0.82rem; color: var(--muted-foreground) }
footer { margin-top: auto }
footer p { font-style: italic }

/* These appear as a field is left, so they float at the bottom and don't move what's being clicked. */
.gaps { position: sticky; bottom: 0.75rem; z-index: 5; display: grid; gap: 0.4rem; justify-items: center; pointer-events: none }
.gap { border: 1px solid var(--bad); font-size: inherit; color: var(--foreground); background: var(--card); box-shadow: 0 4px 16px #0003 }
