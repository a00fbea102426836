figure { margin: 0; scroll-margin-top: 5rem; container-type: inline-size }
h2 { margin: 0 }

.plot { position: relative; height: 17rem; margin: 0.75rem 0 2.5rem 4.25rem; font-size: 0.75rem }
.gridline { position: absolute; inset-inline: 0; border-top: 1px solid var(--border); color: var(--muted-foreground) }
.gridline span { position: absolute; right: calc(100% + 0.5rem); translate: 0 -50%; white-space: nowrap }
.brim { border-top: 2px dashed var(--input); color: var(--foreground); font-weight: 600 }
.reserve { position: absolute; inset-inline: 0; border-top: 2px dotted var(--foreground); pointer-events: none }
.reserve span { position: absolute; right: 0; bottom: 0.25rem; font-weight: 600; text-shadow: 0 0 3px var(--card), 0 0 3px var(--card) }

ol { position: absolute; inset: 0; display: flex; margin: 0; padding: 0; list-style: none }
ol li { position: relative; flex: 1; min-width: 0; margin: 0 }
ol li:hover { background: color-mix(in srgb, var(--foreground) 5%, transparent) }
svg { display: block; width: 100%; height: 100%; overflow: visible }
polyline { fill: none; stroke-width: 2; stroke-linejoin: round; stroke-linecap: round; vector-effect: non-scaling-stroke }

.water { fill: color-mix(in srgb, var(--water) 30%, var(--card)); shape-rendering: crispEdges }
.surface { stroke: var(--water) }
.trial { fill: color-mix(in srgb, var(--trial) 16%, var(--card)); shape-rendering: crispEdges }
.trial-surface { stroke: var(--trial); stroke-dasharray: 3 4 }
.covered { fill: var(--drought); fill-opacity: 0.2 }
.short { fill: var(--drought) }
.spill { fill: var(--destructive-fill) }

.date { position: absolute; top: calc(100% + 0.375rem); left: 50%; translate: -50%; display: grid; text-align: center; line-height: 1.25; font-weight: 600 }
.date small { font-size: 0.6875rem; font-weight: 400; color: var(--muted-foreground) }
.dense li:not(.monday) .date { display: none }

.legend { display: flex; flex-wrap: wrap; gap: 0.25rem 1rem; margin: 0; padding: 0; font-size: 0.8125rem; color: var(--muted-foreground) }
.legend li { display: flex; align-items: center; gap: 0.375rem; margin: 0 }
.legend li::before { content: ""; width: 0.75rem; height: 0.75rem; border-radius: 2px; background: var(--key) }
.key-water { --key: var(--water) }
.key-trial { --key: var(--trial); color: var(--foreground); font-weight: 600 }
.key-short { --key: var(--drought) }
.key-spill { --key: var(--destructive-fill) }
.legend .key-brim::before { width: 1rem; height: 0; border-top: 2px dashed var(--input); border-radius: 0 }

@container (width < 28rem) {
  .plot { height: 12rem; margin-left: 3.75rem; font-size: 0.6875rem }
  .date small { font-size: 0 }
  .date small::first-letter { font-size: 0.6875rem }
}
