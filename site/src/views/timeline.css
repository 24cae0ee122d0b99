.lane { display: grid; grid-template-columns: 9.5rem minmax(0, 1fr) 6rem; align-items: center; font-size: 0.82rem }
.lane:not(.axis):hover { background: var(--desk) }
.prices { text-align: end; color: var(--muted-foreground); font-variant-numeric: tabular-nums }

.track { position: relative; grid-column: 2; height: 1.6rem }
.track i { position: absolute; inset-block: 0; margin-block: auto }

.axis .track { height: 2rem }
.tick { position: absolute; width: 2.25rem; padding-left: 0.25rem; border-left: 1px solid var(--quiet); font-size: 0.7rem; line-height: 1.2; color: var(--muted-foreground) }

.notice-period { height: 100%; background: color-mix(in srgb, var(--caution) 22%, transparent) }
.guarantee { height: 1rem; border-radius: 0 0.5rem 0.5rem 0; background: light-dark(#5b9be04d, #5b9be066) }
.stretch { height: 6px; border-right: 1px solid transparent; background: currentColor padding-box }
.unchanged { height: 2px; color: var(--quiet) }
.lower { color: var(--good) }
.higher { color: light-dark(#5a3a7a, #bfa0e6) }
.breach { height: 10px; color: var(--bad) }
.move-day { width: 11px; height: 11px; border: 2px solid var(--foreground); border-radius: 50%; background: var(--card) }

.track .move-day { translate: -50% }

/* The dot would otherwise hide a breach that lasts only a day or two. */
.move-day.late { width: 13px; height: 13px; border-color: var(--bad); background: var(--bad) }

.cut-short .track { margin-right: 1.25rem }
.goes-on { position: absolute; inset: 0 auto 0 100%; display: grid; align-items: center; padding-left: 0.2rem }
.goes-on.too-soon { color: var(--bad) }

.legend i:not(.move-day) { width: 1.1rem }
.legend .notice-period { height: 1rem }

@container (width < 34rem) {
  .lane { grid-template-columns: 1fr auto }
  .track { grid-area: 2 / 1 / auto / -1 }
}
