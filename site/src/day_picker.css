fieldset { display: grid; gap: 0.5rem; min-width: 0 }
.calendar { display: grid; grid-template-columns: repeat(7, minmax(0, 1fr)); gap: 3px; text-align: center }
.calendar > small { color: var(--muted-foreground) }

/* The look lays out a radio button's label in two columns, and a day needs one. */
.day { position: relative; display: grid; grid-template-columns: minmax(0, 1fr); justify-items: center; gap: 0; padding: 0.25rem 0; border-radius: 6px; background: var(--secondary); font-size: 0.8125rem; line-height: 1.3; white-space: nowrap }
.day input { position: absolute; inset: 0; width: 100%; height: 100%; margin: 0; opacity: 0; cursor: pointer }
.day span { display: flex; align-items: center; gap: 2px; font-size: 0.6875rem; font-weight: 400 }
.day :global(svg) { width: 0.75rem; height: 0.75rem }

.prevents_shortage { background: var(--success-soft); color: var(--success) }
.fits { background: var(--selected); color: var(--primary-text) }
.causes_shortage { background: var(--warning-soft); color: var(--warning) }
.overflows { background: var(--destructive-soft); color: var(--destructive) }
.day:has(:checked) { background: var(--primary); color: var(--primary-foreground) }
.overflows:has(:checked) { background: var(--destructive-fill); color: var(--destructive-foreground) }
.day:has(:focus-visible), .day:hover:not(:has(:disabled)) { outline: 2px solid var(--ring) }
.day:has(:disabled) { opacity: 0.5 }
.day input:disabled { cursor: not-allowed }

.key { --gap: 0.375rem }

@media (width < 30rem) {
  .day { font-size: 0.75rem }
  .day span { gap: 1px; font-size: 0.625rem }
  .day :global(svg) { width: 0.625rem; height: 0.625rem }
}
