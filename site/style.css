@import "stet/look";

/* Water is blue, and everything around it is the warm gray of sand. */
@palette { color: #0b6fa4; gray: warm }

:root { --water: light-dark(#1580bd, #4fb3ea); --drought: #e8a02c; --trial: light-dark(#7a4fd0, #b79bf5) }

/* A line never breaks inside what the browser takes for one character, which can be any width or
   height. So give .typed to any element whose text has a name or a note in it. It then asks for no
   least width, and cuts off what doesn't fit. The other selectors are for Stet's own parts. */
.typed, .toast > span, #confirm-detail, form > [role=alert], .table-choices span {
  display: inline-grid; grid-template-columns: minmax(0, auto); max-width: 100%; overflow: clip; overflow-wrap: anywhere;
}
.toast > span { max-height: 8lh; overflow-y: auto }
.table-choices span { max-width: 14rem }
.avatar { overflow: clip }
.own-name { max-width: 12vw; overflow: clip; text-overflow: ellipsis; white-space: nowrap }

.short-form { max-width: 30rem }
.week { display: grid; grid-template-columns: repeat(auto-fit, minmax(8rem, 1fr)); gap: 0.75rem }
form:has(.week) { max-width: none }
.unit { padding-inline-end: 0.375rem }
input[role=combobox] { width: 100% }
dialog form > p { margin-block-end: 0 }
.field-pair { display: grid; grid-template-columns: repeat(auto-fit, minmax(10rem, 1fr)); gap: 1rem }

/* The chart stays in view while the offers beside it scroll. */
.board { display: grid; grid-template-columns: minmax(0, 1fr); gap: 1.5rem; align-items: start }
@media (width >= 62rem) {
  .board { grid-template-columns: minmax(0, 1fr) 26rem }
  .outlook { position: sticky; top: 4.5rem }
}
/* In one column, the pick's summary stays in view beside the chart as well as the offers. */
@media (width < 62rem) {
  .board { display: flex; flex-direction: column; gap: 1rem; align-items: stretch }
  .board > .loads { display: contents }
}
/* The pick's summary floats at the foot of the window, so messages and scrolling keep above it. */
@media (height >= 30rem) {
  :root:has(.pick) { --pick-room: 15rem; scroll-padding-bottom: var(--pick-room) }
}
#notices, .toasts { margin-bottom: var(--pick-room, 0) }
@media (width < 40rem) {
  .outlook .stats { grid-template-columns: repeat(3, minmax(0, 1fr)); gap: 0.75rem; font-size: 0.8125rem }
  .outlook .stats dd:first-of-type { font-size: 1.125rem }
}
.stats dd { text-wrap: balance }
.totals { display: flex; flex-wrap: wrap; margin-block-end: 1.5rem }
.totals > div { flex: 1 1 9rem; min-width: min-content }
.offers { display: grid; gap: 0.75rem; margin: 0; padding: 0; list-style: none }
.offer:has([aria-pressed=true]) { outline: 2px solid var(--trial); outline-offset: -2px }
.actions { --gap: 0.375rem }
.verdict { display: flex; flex-wrap: wrap; align-items: center; gap: 0.25rem 0.5rem; margin: 0; font-size: 0.8125rem }
.proposal { --gap: 0.5rem; padding: 0.625rem 0.75rem; border-inline-start: 3px solid var(--drought); border-radius: 4px; background: var(--muted) }

.error-page { padding: 4rem 1rem; justify-items: center; align-items: center; text-align: center }
.sign-in { width: 100%; max-width: 24rem; margin-inline: auto }
.signed-out { visibility: hidden }
.sign-in-again { width: 26rem; border: 0; background: none; box-shadow: none }
.sign-in-again[open] { display: grid; gap: 1rem }
.sign-in-again > .row { order: -1 }
.sign-in-again::backdrop { background: var(--background) }
fieldset[name=code] { display: contents }
