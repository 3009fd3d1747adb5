.timeline { display: grid; gap: 1.25rem; margin: 0 }
.band { display: grid; gap: 0.625rem }
.band + .band { padding-top: 1.25rem; border-top: 1px solid var(--border) }
.no-policy { margin: 0; font-size: 0.875rem }
.lane { display: grid; grid-template-columns: 15rem minmax(0, 1fr); gap: 0.25rem 1rem; align-items: center }
.lane .two-lines { overflow-wrap: anywhere }
.lane a { color: inherit; font-weight: 500; text-decoration: none }
.lane a:hover { text-decoration: underline }
.lane a :global(svg) { display: inline; margin-inline-end: 0.375rem; color: var(--primary-text); vertical-align: -0.15em }
.track { position: relative; grid-column: -2; height: 1.5rem; direction: ltr }

.tick { position: absolute; inset-block: 0; padding-left: 0.3rem; border-left: 1px solid var(--input); color: var(--muted-foreground); font-size: 0.75rem; white-space: nowrap }

/* The first label has a year too, so on a narrow track it wraps, and stays clear of the next. */
@media (max-width: 72rem) {
  .axis { height: 2rem }
  .tick { display: flex; align-items: end; line-height: 1rem }
  .tick:first-child { max-width: 16%; white-space: normal }
}

.total { margin-bottom: 1rem; row-gap: 0 }
.total .two-lines { grid-row: 2 }
.total .track:not(.axis), .total .coverage { height: 5rem }
.today { position: absolute; inset-block: 0 -0.25rem; border-left: 2px solid var(--foreground); translate: -1px; pointer-events: none }
.today span { position: absolute; top: 100%; font-size: 0.75rem; font-weight: 600; white-space: nowrap; translate: -50% }

.coverage { position: relative; width: 100%; min-width: 11rem; height: 1.125rem; direction: ltr }
.strips { display: grid; gap: 2px; width: 100% }
.strips .coverage:not(:only-child) { height: 0.625rem }

/* One day in a long job, or one dollar in a million, still has to show. */
.gap { position: absolute; top: 0; min-width: 3px; min-height: 4px; container-type: inline-size }
@container (min-width: 5.5rem) {
  .total .gap::after { content: attr(data-amount); position: absolute; top: max(50%, 1.1rem); left: 50%; padding: 0 0.3rem; border-radius: 0.25rem; background: var(--background); color: var(--missing-edge); font-size: 0.75rem; font-weight: 700; white-space: nowrap; translate: -50% -50% }
}

.policy .track { border-radius: 0.25rem; background: var(--muted) }
.bar { position: absolute; inset-block: 0; min-width: 3px; border-radius: 0.25rem }

.covered, .hatched, .solid, .dashed { print-color-adjust: exact; forced-color-adjust: none }
.covered { background: light-dark(#86cfa5, #24694a) }
.hatched {
  --missing-edge: light-dark(#b91c1c, #fca5a5);
  background: repeating-linear-gradient(135deg, light-dark(#fee9e7, #401717) 0 5px, light-dark(#f5aaa3, #8c2b2b) 5px 8px);
  box-shadow: inset 0 0 0 1px var(--missing-edge);
}
.solid { background: light-dark(#3f73b3, #6b9bd8) }
.dashed { border: 1.5px dashed var(--muted-foreground); background: var(--background) }

figcaption { justify-content: end; margin-top: 0.5rem; color: var(--muted-foreground); font-size: 0.8125rem; --gap: 0.25rem 1rem }
.swatch { display: inline-block; width: 1.25rem; height: 0.75rem; margin-inline-end: 0.375rem; border-radius: 2px; vertical-align: -1px }

@media (max-width: 64rem) {
  .lane { grid-template-columns: minmax(0, 1fr) }
  .total .two-lines { grid-row: 1; margin-bottom: 0.5rem }
  figcaption { justify-content: start }
}
