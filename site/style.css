@import "stet/look";

/* The build works out the page's colors from this one. `stet doc PAGE-PARTS.look` has the other settings, and the classes. */
@palette { color: #5b4bc4; gray: warm }

/* Votes from earlier meetings are amber, and new ones have the main color. */
:root { --carried: light-dark(#d97706, #fbbf24) }

/* People's words can be long, and needn't have spaces. */
main, dialog { overflow-wrap: anywhere }

/* The look would cut a row's second line short, and an address or a name has to be read in full. */
.list div > small { white-space: normal }

.with-aside { display: grid; grid-template-columns: minmax(0, 1fr) 20rem; gap: 1.5rem; align-items: start }
@media (width < 56rem) { .with-aside { grid-template-columns: minmax(0, 1fr) } }

.eyebrow { color: var(--primary-text); font-size: .8rem; font-weight: 600; letter-spacing: .06em; text-transform: uppercase }
.team-name + * { margin-top: 0 }
.centered { width: 100%; max-width: 28rem; margin-inline: auto; padding: 2rem; text-align: center }
.centered > * { margin-inline: auto }
.emblem { width: 2.5rem; height: 2.5rem; color: var(--primary-text) }
.empty { max-width: none; border: 1px dashed var(--border); border-radius: var(--radius) }
.list.card { padding-block: .375rem }
.account { --gap: .5rem; color: inherit; text-decoration: none }

/* The bar has one line, so your own name gives way there, and doesn't widen the page. */
.account, .row:has(> .account) { flex-wrap: nowrap; min-width: 0 }
.account > .wide-only { overflow: hidden; text-overflow: ellipsis; white-space: nowrap }

.sign-in { width: 100%; max-width: 24rem; margin-inline: auto }
.signed-out { visibility: hidden }
.sign-in-again { width: 26rem; border: 0; background: none; box-shadow: none }
.sign-in-again[open] { display: grid; gap: 1rem }
.sign-in-again > .row { order: -1 }
.sign-in-again::backdrop { background: var(--background) }
fieldset[name=code] { display: contents }

.short-form { max-width: 28rem }
.form-dialog { width: 32rem }

.topics { display: grid; gap: .625rem; margin: 0; padding: 0; list-style: none }
.topic { display: grid; gap: .625rem; padding: .875rem 1rem }
.topic-top { display: flex; gap: .875rem; align-items: start }
.topic-text { display: grid; flex: 1; gap: .25rem; min-width: 0 }
.tally { display: flex; flex-wrap: wrap; align-items: center; gap: .25rem .625rem; color: var(--muted-foreground); font-size: .8rem }
.summary { display: flex; flex-wrap: wrap; align-items: center; gap: .125rem 1rem }
.topic :is(h3, h4, p) { margin: 0 }
.merged { display: grid; gap: .5rem; margin: 0; padding: 0; list-style: none }
.merged > li { display: grid; gap: .125rem; padding-inline-start: .75rem; border-inline-start: 2px solid var(--border) }
