@import "stet/look";

/* The colors are the red earth of Tsavo, and the gold stripe along a coach. */
@palette { color: #a63d1a; gray: warm }
:root { --livery: #4a1a0c; --stripe: #f2b632; --font-size: 15px }

.shell > header { border-top: 4px solid var(--primary) }
.narrow > .brand { display: flex; align-items: center; gap: .5rem; font-weight: 600; text-decoration: none }
.who { line-height: 1.15; text-align: start }
.who small { display: block; font-weight: 400; color: var(--muted-foreground); text-transform: capitalize }

.sign-in { width: 100%; max-width: 24rem; margin-inline: auto }
.signed-out { visibility: hidden }
.sign-in-again { width: 26rem; border: 0; background: none; box-shadow: none }
.sign-in-again[open] { display: grid; gap: 1rem }
.sign-in-again > .row { order: -1 }
.sign-in-again::backdrop { background: var(--background) }
fieldset[name=code] { display: contents }
.short-form { max-width: 28rem }

/* A form's list of rows, each with two fields and a button that removes it. */
.field-rows { display: grid; gap: .5rem }
.field-rows > div { display: grid; grid-template-columns: minmax(0, 1fr) minmax(0, 1fr) 2.25rem; gap: .5rem; align-items: start }
.field-rows input { width: 100% }
.field-rows .captions { font-weight: 500 }
