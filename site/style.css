@import "stet/look";

/* The build works out the page's colors from this one, which is a clay tile's. */
@palette { color: #a8442a; gray: warm }

:root { --radius: 0.5rem; --font-heading: Charter, "Bitstream Charter", "Iowan Old Style", Georgia, serif }

/* A main column, with a narrower one beside it if there's room. */
.beside { display: grid; gap: 2rem; align-items: start; grid-template-columns: minmax(0, 1fr) }
@media screen and (min-width: 60rem) { .beside { grid-template-columns: minmax(0, 1fr) 24rem } }

/* Signing in */
.welcome { display: flex; flex-wrap: wrap; gap: 2rem 5rem; min-height: 100dvh; padding: 1.5rem; place-content: center; align-items: center }
.welcome-pitch { display: grid; gap: 1rem; max-width: 26rem }
.welcome-pitch h1 { font-size: 2.25rem; line-height: 1.15 }
.welcome-pitch p { font-size: 1.125rem; color: var(--muted-foreground) }
.welcome .sign-in { margin: 0 }
.rooftops { width: 100%; height: auto; border-bottom: 3px solid var(--border) }
.rooftops .roof { fill: var(--primary) }
.rooftops .far-roof { fill: #5b6670 }
.rooftops .wall { fill: light-dark(#ece2d4, #38322c) }
.rooftops .sun { fill: #e9b44c }
.sign-in { width: 100%; max-width: 24rem; margin-inline: auto }
.signed-out { visibility: hidden }
.sign-in-again { width: 26rem; border: 0; background: none; box-shadow: none }
.sign-in-again[open] { display: grid; gap: 1rem }
.sign-in-again > .row { order: -1 }
.sign-in-again::backdrop { background: var(--background) }
fieldset[name=code] { display: contents }

/* Shared by several screens */
dialog.form-dialog { width: 36rem }
.fields { display: grid; gap: 1rem; grid-template-columns: repeat(auto-fit, minmax(7rem, 1fr)); align-items: start }
.titled { display: grid; min-width: 0; white-space: normal }
.titled > :first-child { font-weight: 550 }
.titled small { color: var(--muted-foreground) }
.typed { white-space: pre-line; overflow-wrap: anywhere }

/* The worksheet */
button.work-name { justify-self: start; text-align: start; white-space: normal; color: var(--foreground); text-decoration: none }
button.work-name:hover { color: var(--primary-text); text-decoration: underline }
.ticks { display: grid; gap: 0.5rem 1rem; grid-template-columns: repeat(auto-fit, minmax(14rem, 1fr)) }
