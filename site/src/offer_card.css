.offer { display: grid; gap: 0.625rem; margin: 0; padding: 0.875rem 1rem }
.terms { display: grid; grid-template-columns: 1fr auto; gap: 0 0.75rem; align-items: baseline }
h3, p { margin: 0 }
h3, .price { font-size: 1rem }
small, .note { color: var(--muted-foreground) }
.price, .rate { text-align: end; font-variant-numeric: tabular-nums }
.note { font-size: 0.8125rem }
.in-the-way { display: grid; gap: 0.125rem; font-size: 0.8125rem; overflow-wrap: anywhere }
h4 { margin: 0; font-size: inherit }
ul { margin: 0; padding-inline-start: 1.125rem; list-style: disc }
ul > li { margin: 0 }
