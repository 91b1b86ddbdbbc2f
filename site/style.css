@import "stet/look";

/* The red of a scribe's headings, on paper. */
@palette { color: #9a3b26; gray: warm }

:root {
  --font-text: "Iowan Old Style", Palatino, "Palatino Linotype", Georgia, "Liberation Serif", Amiri,
    "Noto Naskh Arabic", "Geeza Pro", "Noto Sans Coptic", serif;
  --font-heading: var(--font-text);
  --radius: 6px;
  --paper: light-dark(#fbf5e6, #2a241c);
  --paper-edge: light-dark(#dccca6, #4d4230);
  --lapis: light-dark(#27508f, #8fb3ee);
}

.account { color: inherit; text-decoration: none; --gap: 0.5rem }
.list li > div > :is(p, small) { white-space: normal }
.pair { display: grid; grid-template-columns: 1fr 1fr; gap: 0.75rem; align-items: start }
.stack.close { --gap: 0.5rem }
.stack.close > * { margin-block: 0 }
.stack.wide-apart { gap: 2rem }
.desk { display: grid; grid-template-columns: minmax(0, 1fr) 23rem; gap: 2rem; align-items: start }
.desk > aside { display: grid; grid-template-columns: minmax(0, 1fr); gap: 1.75rem }
@media (width < 56rem) { .desk { grid-template-columns: minmax(0, 1fr) } }
.halves { display: grid; grid-template-columns: repeat(auto-fit, minmax(min(24rem, 100%), 1fr)); gap: 2rem; align-items: start }
.outdated { display: flex; align-items: center; gap: 1rem }
.outdated button { flex: none }

/* Volumes */
header > .volume-heading { flex: 1 1 20rem }
.volume-heading { min-width: 0; overflow-wrap: anywhere }
.volume-title { font: 600 1.1rem var(--font-text) }
.shelfmark { color: var(--primary-text); font-weight: 600 }
.volume-tabs { display: flex; flex-wrap: wrap; column-gap: 1.25rem; border-bottom: 1px solid var(--border) }
.volume-tabs a { margin-bottom: -1px; padding-block: 0.5rem; border-bottom: 2px solid transparent; color: var(--muted-foreground); text-decoration: none }
.volume-tabs a:hover { color: inherit }
.volume-tabs a[aria-current] { border-color: currentColor; color: inherit; font-weight: 600 }
.progress { display: inline-flex; align-items: center; gap: 0.75rem }
.progress progress { width: 5rem }

/* Leaves */
.paper { background: var(--paper); border: 1px solid var(--paper-edge); border-radius: 3px }
.leaf-grid { display: grid; grid-template-columns: repeat(auto-fill, minmax(10rem, 1fr)); gap: 0.75rem; list-style: none; padding: 0; margin: 0 }
.leaf-card { display: grid; grid-template-rows: auto 1fr 1fr; gap: 0.4rem; height: 100%; min-height: 9.5rem; padding: 0.6rem 0.75rem; color: inherit; text-decoration: none }
.leaf-card.blank { background: none; border-style: dashed }
.leaf-card:hover { border-color: var(--primary) }
.leaf-card .opening { white-space: normal; display: -webkit-box; -webkit-box-orient: vertical; -webkit-line-clamp: 2; align-self: start }
.leaf-card .opening + .opening { border-top: 1px solid var(--paper-edge); padding-top: 0.4rem }
.leaf-number { font: 600 1.15rem var(--font-text); color: var(--primary-text) }
.opening { display: block; min-width: 0; overflow: hidden; white-space: nowrap; text-overflow: ellipsis; font-family: var(--font-text); font-size: 0.95rem }
.opening.muted { font-style: italic }
.sides { display: grid; grid-template-columns: repeat(auto-fit, minmax(min(20rem, 100%), 1fr)); gap: 1rem }
.sides textarea { min-height: 20rem; max-height: none; padding: 1.25rem; font: 1.2rem/1.9 var(--font-text) }

/* Ranges. Blue always means pages that someone may read. */
.range-summary { display: flex; flex-wrap: wrap; align-items: baseline; column-gap: 0.75rem }
.ranges { font: 600 1.35rem var(--font-text); color: var(--lapis) }
.range-bar { position: relative; height: 0.6rem; border-radius: 2px; background: var(--paper); box-shadow: inset 0 0 0 1px var(--paper-edge) }
.range-bar span { position: absolute; inset-block: 0; min-width: 2px; border-radius: 2px; background: var(--lapis) }
.page-map { display: flex; flex-wrap: wrap; gap: 0.4rem; max-height: 14.5rem; overflow-y: auto; margin: 0; padding: 3px; list-style: none }
.page-map li { display: grid; grid-template-columns: 1.5rem 1.5rem; text-align: center; font-size: 0.8rem }
.page-map li > span { grid-column: span 2; font-variant-numeric: tabular-nums }
.page-map button { height: 2rem; border: 1px solid var(--paper-edge); border-radius: 3px 0 0 3px; background: var(--paper); color: var(--muted-foreground); font: italic 0.85rem var(--font-text); text-align: center; justify-content: center }
.page-map button + button { border-left-style: none; border-radius: 0 3px 3px 0 }
.page-map button.lit { background: var(--lapis); color: var(--background) }
.page-map button:enabled:hover { filter: brightness(0.9) }
.page-map button[aria-current] { background: var(--primary); color: var(--primary-foreground); outline: 2px solid var(--primary); z-index: 1 }

/* Grants */
input[role=combobox] { width: 100% }
.range-fields { min-width: 0; margin: 0; padding: 0; border: 0 }
.range-end { display: grid; grid-template-columns: 6.5rem 7rem minmax(0, 1fr); gap: 0.75rem; align-items: start }
.range-end .opening { margin-top: 2rem }
@media (width < 32rem) {
  .range-end { grid-template-columns: 1fr 1fr }
  .range-end .opening { grid-column: span 2; margin-top: 0 }
}
.grant-ranges { font-weight: 600 }
.grant-ranges.ended { color: var(--muted-foreground); text-decoration: line-through }

/* Rearranging */
.tools { display: flex; flex-wrap: wrap; justify-content: space-between; align-items: start; gap: 1rem }
.tools form { display: flex; flex-flow: row wrap; align-items: end; gap: 0.5rem; width: auto }
.tools button { align-self: end }
.tools input { width: 5.75rem }
.tools .form-error { flex-basis: 100% }
.pinned { position: sticky; top: 5rem }
.pinned > * { margin-block: 0 }
.effects { max-height: 40dvh; overflow-y: auto }
@media (width < 56rem) { .planned-leaves { max-height: 55dvh; overflow-y: auto } }
.planned-leaf { display: flex; flex: 1; align-items: center; gap: 0.75rem; min-width: 0; min-height: 1.9rem }
.planned-leaf .leaf-number { min-width: 2rem }
.planned-leaf > div { display: flex; flex: 1; flex-wrap: wrap; align-items: center; gap: 0.2rem 0.5rem; min-width: 0 }
.planned-leaf .opening { flex: 0 1 auto; margin-right: auto }

/* Old and new numbers */
.concordance { max-height: 28rem }
.concordance :is(th, td) { padding-inline: 0 0.375rem }
.concordance :is(th, td):last-child { padding-inline: 0.75rem 0 }
.concordance td { padding-block: 3px }
.concordance .opening { width: fit-content; max-width: 100%; overflow: clip visible; line-height: 1.125rem }
.concordance :is(.change, .change > div) { display: flex; flex-wrap: wrap; column-gap: 0.5rem; font-size: 0.8125rem; line-height: 1rem }
.concordance .change > div { column-gap: 0.875rem }
.renumbered { color: var(--primary-text); font-weight: 600 }
.yours { color: var(--lapis); font-weight: 600 }

/* Reading */
.shelf { display: grid; grid-template-columns: repeat(auto-fill, minmax(min(22rem, 100%), 1fr)); gap: 1.25rem; padding: 0; list-style: none }
.shelf a { display: grid; grid-template-rows: 1fr; gap: 0.75rem; height: 100%; padding: 1.5rem; border-inline-start: 0.6rem solid var(--primary); color: inherit; text-decoration: none; overflow-wrap: anywhere }
.shelf a:hover { border-color: var(--primary) }
.shelf h2 { font: 600 1.4rem/1.3 var(--font-text) }
.open-page { scroll-margin-top: 5rem; min-height: 26rem; padding: 1rem clamp(1rem, 4vw, 2.5rem) 2.5rem; box-shadow: 0 2px 10px #0001 }
.open-page > header { display: flex; align-items: center; justify-content: space-between; margin-bottom: 1.5rem; padding-bottom: 0.5rem; border-bottom: 3px double var(--primary) }
.open-page > header > button { align-self: center }
.open-page h2 { flex: 1; margin: 0; text-align: center; font: 600 1.6rem var(--font-text); color: var(--primary-text) }
.open-page h2 small { font-size: 1rem; font-style: italic; font-weight: 400; color: var(--muted-foreground) }
.open-page.closed { display: grid; place-content: center; justify-items: center; gap: 1rem; border-style: dashed; background: none; box-shadow: none; text-align: center }
.open-page.closed p { margin: 0; font: 1.3rem var(--font-text) }
.lines { margin: 0; padding-inline: 2rem 0; font: 1.3rem/2 var(--font-text) }
.lines li { min-height: 1lh; margin: 0; padding-inline-start: 0.75rem; white-space: pre-wrap; overflow-wrap: anywhere; unicode-bidi: plaintext }
.lines div { text-align: start }
.lines li::marker { content: counter(list-item); font: 0.75rem var(--font-sans); color: var(--muted-foreground) }
.hits a { min-width: 3rem }
.hits p { flex: 1; font: 1.05rem/1.6 var(--font-text) }

/* Signing in */
.welcome { align-items: center; min-height: 80dvh }
.welcome h1 { margin-bottom: 0.75rem; font-size: clamp(2.2rem, 5vw, 3.2rem); color: var(--primary-text) }
.welcome hgroup p { font: 1.25rem/1.5 var(--font-text) }
.welcome .paper { gap: 1.5rem; padding: 1.5rem }
.account-form { max-width: 26rem }
.sign-in { width: 100%; max-width: 24rem; margin-inline: auto }
.signed-out { visibility: hidden }
.sign-in-again { width: 26rem; border: 0; background: none; box-shadow: none }
.sign-in-again[open] { display: grid; gap: 1rem }
.sign-in-again > .row { order: -1 }
.sign-in-again::backdrop { background: var(--background) }
