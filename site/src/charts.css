.bar { background: var(--tone); print-color-adjust: exact }

.legend { display: flex; gap: 1rem; color: var(--muted-foreground); font-size: .8125rem }
.legend span { display: flex; align-items: center; gap: .35rem }
.legend span::before { content: ""; width: .75rem; height: .75rem; border-radius: 3px; background: var(--tone) }
.legend .line::before { height: 2px; background: var(--primary-text) }

/* Stripes tell a miss from a kept promise without relying on red and green. */
.plot .missed, .legend span.missed::before {
  background: repeating-linear-gradient(135deg, var(--tone) 0 2px, color-mix(in srgb, var(--tone) 35%, transparent) 2px 6px);
}

/* The row is reversed so that a chart that has to scroll starts at its latest weeks. */
.chart-scroll { display: flex; flex-direction: row-reverse; overflow-x: auto }
.column-chart { display: flex; flex: 1 0 auto; margin: 0; padding: 0; list-style: none }
.column-chart li { flex: 1; min-width: 3rem; margin: 0 }
.column-chart a { display: grid; padding-top: 1.25rem; border-radius: 6px; color: inherit; text-align: center; text-decoration: none }
.column-chart a:hover { background: var(--muted) }
.column-chart b { margin-top: .4rem; font-size: .8125rem }
.column-chart small { color: var(--muted-foreground); font-size: .75rem }
.excused { color: var(--primary-text); font-size: .6875rem; font-weight: 600 }
.plot { position: relative; display: flex; flex-direction: column; align-items: center; justify-content: end; height: 14rem; border-bottom: 1px solid var(--input) }
.plot .bar { flex: none; width: min(62%, 3.5rem) }
.ceiling { position: absolute; width: min(86%, 4.5rem); border-bottom: 2px solid; color: var(--primary-text); font-size: .75rem; font-weight: 600 }

.reasons-chart { display: grid; gap: .75rem; margin: 0; padding: 0; list-style: none }
.reasons-chart li { display: grid; grid-template-columns: 1fr auto; align-items: baseline; gap: .2rem .5rem; margin: 0 }
.reasons-chart small { color: var(--muted-foreground) }
.reasons-chart .bar { grid-column: 1 / -1; height: .5rem; border-radius: 1rem }
