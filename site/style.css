@import "stet/look";

/* The colors are the red earth of Tsavo, and the gold stripe along a coach. */
@palette { color: #a63d1a; gray: warm }
:root { --livery: #4a1a0c; --stripe: #f2b632; --font-size: 15px }

.shell > header { border-top: 4px solid var(--primary) }
.narrow > .brand { display: flex; align-items: center; gap: .5rem; font-weight: 600; text-decoration: none }
.who { line-height: 1.15; text-align: start }
.who small { display: block; font-weight: 400; color: var(--muted-foreground); text-transform: capitalize }

.sign-in { width: 100%; max-width: 24rem; margin-inline: auto }
.signed-out { visibility: hidden }
.sign-in-again { width: 26rem; border: 0; background: none; box-shadow: none }
.sign-in-again[open] { display: grid; gap: 1rem }
.sign-in-again > .row { order: -1 }
.sign-in-again::backdrop { background: var(--background) }
fieldset[name=code] { display: contents }
.wide-form { max-width: none }
.wide-form .columns { --column-width: 19rem; --gap: 2.5rem }

/* A form's list of rows, each with two fields and a button that removes it. */
.field-rows { display: grid; gap: .5rem }
.field-rows > div { display: grid; grid-template-columns: minmax(0, 1fr) minmax(0, 1fr) 2.25rem; gap: .5rem; align-items: start }
.field-rows input { width: 100% }
.field-rows .captions { font-weight: 500 }

.train-number { padding: .1em .45em; margin-inline-end: .15em; border-radius: .25em; background: var(--livery); color: var(--stripe); font-size: .9em }

.punctual { --tone: var(--success) }
.late { --tone: var(--warning) }
.refundable { --tone: var(--destructive) }
.toned { font-weight: 500; color: var(--tone) }

/* A train's stops along a line. A stop's --tone fills its dot and colors its words. */
.route { display: flex; margin: 0; padding: .25rem; overflow-x: auto; list-style: none }
.route li { position: relative; flex: 1 0 6.5rem; margin: 0; padding: 1.5rem .5rem 0 0 }
.route li:last-child { flex-grow: 0 }
.route li::before, .route li:not(:last-child)::after { content: ""; position: absolute }
.route li::before { z-index: 1; top: 0; left: 0; width: 16px; height: 16px; border: 3px solid var(--tone, var(--input)); border-radius: 50%; background: var(--tone, var(--card)) }
.route li::after { inset: 6px 0 auto 8px; width: 100%; height: 4px; background: var(--border) }
.route .origin { --tone: var(--muted-foreground) }
.route [aria-current]::before { outline: 2px solid var(--foreground); outline-offset: 2px }
.route [aria-current] span { font-weight: 700 }
.route b { display: block; font-weight: 600 }
.route span { font-size: .87rem; color: var(--tone, var(--muted-foreground)) }

@media (max-width: 40rem) {
  .route { display: block }
  .route li { display: flex; justify-content: space-between; gap: 1rem; padding: 0 0 .7rem 1.75rem; line-height: 1.15 }
  .route li::after { inset: 8px auto 0 6px; width: 4px; height: 100% }
}
.field-pairs { display: grid; grid-template-columns: repeat(2, minmax(0, 1fr)); gap: 1rem; align-content: start }
.field-pairs input { width: 100% }
.quick-arrival input { flex: none; width: auto }
.quick-arrival .form-error { flex-basis: 100%; white-space: normal }
output { align-self: center; font-weight: 600 }

.two-lines small { display: block; font-weight: 400; color: var(--muted-foreground) }
.two-lines a { font-weight: 600 }
.corrections small { white-space: normal }
.other-claims { --gap: .4rem }
.legend { --gap: 1.25rem; font-size: .87rem }

/* A refused file of sales has a line for each bad row. */
.uploads li[data-stage=failed] { white-space: pre-line }
.sale { overflow-wrap: anywhere }
.held small { max-width: 16rem; white-space: normal }
.sale p { margin: 0 }

/* Staff have seven links along the bottom of a phone. */
@media (max-width: 26rem) { .shell > header nav:has(a:nth-child(7)) a { font-size: .66rem } }
