.pick { --gap: 0.25rem; padding: 0.25rem 1rem 0.75rem; border: 0; background: color-mix(in srgb, var(--trial) 18%, var(--card)); box-shadow: 0 4px 24px rgb(0 0 0 / 0.25) }
details { margin: 0; padding: 0; border: 0 }
summary { font-size: 1rem; font-weight: 600 }
ul { max-height: 30dvh; margin: 0; padding: 0; overflow-y: auto; list-style: none }
li { display: flex; align-items: center; justify-content: space-between; margin: 0; padding-block: 0.25rem }
small { display: block; overflow-wrap: anywhere }
.findings { display: grid; gap: 0.125rem; margin-block-end: 0.25rem }
p { margin: 0 }

/* It floats above a phone's nav, which is the look's bars less the top one. */
@media screen and (height >= 30rem) {
  .pick { position: sticky; bottom: calc(var(--look-bars) - 3.25rem + 0.5rem); z-index: 2 }
}
