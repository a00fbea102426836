h2 { margin-top: 0.75rem }
.news { display: grid; gap: 0.625rem; margin: 0; padding: 0; list-style: none; font-size: 0.8125rem }
li { display: grid; margin: 0; padding-inline-start: 0.75rem; border-inline-start: 2px solid var(--border) }
