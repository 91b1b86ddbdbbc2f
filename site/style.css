@import "stet/look";

/* The red of a scribe's headings, on paper. */
@palette { color: #9a3b26; gray: warm }

:root {
  --font-text: "Iowan Old Style", Palatino, "Palatino Linotype", Georgia, "Liberation Serif", Amiri,
    "Noto Naskh Arabic", "Geeza Pro", "Noto Sans Coptic", serif;
  --font-heading: var(--font-text);
  --radius: 6px;
  --paper: light-dark(#fbf5e6, #2a241c);
  --paper-edge: light-dark(#dccca6, #4d4230);
  --lapis: light-dark(#27508f, #8fb3ee);
}

.account { color: inherit; text-decoration: none; --gap: 0.5rem }
.pair { display: grid; grid-template-columns: 1fr 1fr; gap: 0.75rem; align-items: start }

/* Volumes */
.volume-heading { flex: 1 1 20rem; min-width: 0; overflow-wrap: anywhere }
.volume-title { font: 600 1.1rem var(--font-text) }
.shelfmark { color: var(--primary-text); font-weight: 600 }
.progress { display: inline-flex; align-items: center; gap: 0.75rem }
.progress progress { width: 5rem }

/* Leaves */
.paper { background: var(--paper); border: 1px solid var(--paper-edge); border-radius: 3px }
.leaf-grid { display: grid; grid-template-columns: repeat(auto-fill, minmax(10rem, 1fr)); gap: 0.75rem; list-style: none; padding: 0; margin: 0 }
.leaf-card { display: grid; grid-template-rows: auto 1fr 1fr; gap: 0.4rem; height: 100%; min-height: 9.5rem; padding: 0.6rem 0.75rem; color: inherit; text-decoration: none }
.leaf-card.blank { background: none; border-style: dashed }
.leaf-card:hover { border-color: var(--primary) }
.leaf-card .opening { white-space: normal; display: -webkit-box; -webkit-box-orient: vertical; -webkit-line-clamp: 2; align-self: start }
.leaf-card .opening + .opening { border-top: 1px solid var(--paper-edge); padding-top: 0.4rem }
.leaf-number { font: 600 1.15rem var(--font-text); color: var(--primary-text) }
.opening { display: block; min-width: 0; overflow: hidden; white-space: nowrap; text-overflow: ellipsis; font-family: var(--font-text); font-size: 0.95rem }
.opening.muted { font-style: italic }
.sides { display: grid; grid-template-columns: repeat(auto-fit, minmax(min(20rem, 100%), 1fr)); gap: 1rem }
.sides textarea { min-height: 20rem; max-height: none; padding: 1.25rem; font: 1.2rem/1.9 var(--font-text) }

/* Signing in */
.sign-in { width: 100%; max-width: 24rem; margin-inline: auto }
.signed-out { visibility: hidden }
.sign-in-again { width: 26rem; border: 0; background: none; box-shadow: none }
.sign-in-again[open] { display: grid; gap: 1rem }
.sign-in-again > .row { order: -1 }
.sign-in-again::backdrop { background: var(--background) }
fieldset[name=code] { display: contents }
