@import "stet/look";

/* The green and yellow are those of Delhi's auto-rickshaws and painted curbs. */
@palette { color: #17694a; gray: warm }

:root {
  --font-size: 15px;
  --radius: 10px;
  --curb-yellow: #f2c230;
  --asphalt: #3b3f44;
}

.account-link { display: flex; align-items: center; gap: .5rem; color: inherit; text-decoration: none }
main.flow > section { border-block-start: 0; padding-block-start: 0 }
.desk > h2:not(:first-child) { margin-block-start: 1.5rem }
.row.buttons { --gap: .35rem; flex: none }
.list > li { flex-wrap: wrap }
.list > li > div:first-child { flex: 1 1 13rem }
.list:empty { display: none }
.shell nav a { position: relative }
.count { min-width: 1.2rem; border-radius: 1rem; background: var(--curb-yellow); color: #111; font: 700 .75rem/1.2rem var(--font-sans); text-align: center }
@media (max-width: 40rem) { .count { position: absolute; inset: .15rem auto auto 58% } }

.short-form { max-width: 38rem }
.field-pairs { display: grid; gap: 1rem; align-items: start; grid-template-columns: repeat(auto-fill, minmax(13rem, 1fr)) }

.halves { display: grid; gap: 1rem; align-items: start; grid-template-columns: repeat(auto-fit, minmax(min(22rem, 100%), 1fr)) }
.cards { display: grid; gap: 1rem; grid-template-columns: repeat(auto-fill, minmax(min(18rem, 100%), 1fr)); padding: 0; list-style: none }
.cards > li { display: grid; gap: 1rem; align-content: space-between; margin: 0 }
.cards > .received { border-color: var(--ring); background: var(--selected) }
.cards :is(h3, p), .cards :is(h3, p) + p { margin: 0 }
:is(.received, .notable) button:not(.primary) { background: var(--card); box-shadow: 0 0 0 1px var(--border) }
.moves { font-size: 1.5rem; font-weight: 650; line-height: 1.25 }
.moves.calm { color: var(--success) }
.fewest { font-weight: 700 }
.counts-cell > :first-child { display: block }
.list > .sent small { white-space: normal }  /* It has the close calls, so it mustn't be cut short. */

/* A partner's long name wraps on the first screen, so that a phone doesn't scroll sideways. */
h1, .contact p, .next-clash, .withheld, .swap p, .clash-week li { overflow-wrap: anywhere }
.withheld button { flex-shrink: 1; height: auto; white-space: normal }

/* Signing in */
.sign-in { width: 100%; max-width: 24rem; margin-inline: auto }
.signed-out { visibility: hidden }
.sign-in-again { width: 26rem; border: 0; background: none; box-shadow: none }
.sign-in-again[open] { display: grid; gap: 1rem }
.sign-in-again > .row { order: -1 }
.sign-in-again::backdrop { background: var(--background) }
fieldset[name=code] { display: contents }
