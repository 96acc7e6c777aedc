@import "stet/look";

/* Ink blue and a serif for headings, as on an election's printed notices. */
@palette { color: #27468f; gray: warm }

:root { --font-heading: "Iowan Old Style", Charter, Georgia, "DejaVu Serif", serif }

.columns { align-items: start }
.pair { display: grid; grid-template-columns: repeat(auto-fit, minmax(12rem, 1fr)); gap: 1rem; align-items: start }
.form-dialog { width: 32rem; text-align: start; white-space: normal }
.sheet { min-height: 9rem; max-height: 40vh; white-space: pre }
.apart { margin-inline-end: auto }
.field { display: grid; gap: .375rem }
.field input[role=combobox]:not(.multi-select *) { width: 100% }

.history { list-style: none; margin: 0; padding: 0; overflow-wrap: anywhere }
.history li { position: relative; padding: 0 0 1rem 1.25rem; margin-inline-start: .25rem; border-inline-start: 1px solid var(--border) }
.history li:last-child { border-color: transparent }
.history li::before { content: ""; position: absolute; inset: .45rem auto auto -.28rem; width: .5rem; height: .5rem; border-radius: 50%; background: var(--input) }
.history p { margin: 0 }

.welcome { display: grid; place-items: center; min-height: 100dvh; padding: 1rem; background: var(--sidebar) }
.sign-in { width: 100%; max-width: 26rem; margin-inline: auto }
.sign-in hgroup svg { width: 2rem; height: 2rem; margin-bottom: .75rem; color: var(--primary-text) }
.signed-out { visibility: hidden }
.sign-in-again { width: 26rem; border: 0; background: none; box-shadow: none }
.sign-in-again[open] { display: grid; gap: 1rem }
.sign-in-again > .row { order: -1 }
.sign-in-again::backdrop { background: var(--background) }
