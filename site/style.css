@import "stet/look";

/* The red of a scribe's headings, on paper. */
@palette { color: #9a3b26; gray: warm }

:root {
  --font-text: "Iowan Old Style", Palatino, "Palatino Linotype", Georgia, "Liberation Serif", Amiri,
    "Noto Naskh Arabic", "Geeza Pro", "Noto Sans Coptic", serif;
  --font-heading: var(--font-text);
  --radius: 6px;
  --paper: light-dark(#fbf5e6, #2a241c);
  --paper-edge: light-dark(#dccca6, #4d4230);
  --lapis: light-dark(#27508f, #8fb3ee);
}

.account { color: inherit; text-decoration: none; --gap: 0.5rem }
.pair { display: grid; grid-template-columns: 1fr 1fr; gap: 0.75rem; align-items: start }

/* Volumes */
.volume-heading { flex: 1 1 20rem; min-width: 0; overflow-wrap: anywhere }
.volume-title { font: 600 1.1rem var(--font-text) }
.shelfmark { color: var(--primary-text); font-weight: 600 }
.progress { display: inline-flex; align-items: center; gap: 0.75rem }
.progress progress { width: 5rem }

/* Signing in */
.sign-in { width: 100%; max-width: 24rem; margin-inline: auto }
.signed-out { visibility: hidden }
.sign-in-again { width: 26rem; border: 0; background: none; box-shadow: none }
.sign-in-again[open] { display: grid; gap: 1rem }
.sign-in-again > .row { order: -1 }
.sign-in-again::backdrop { background: var(--background) }
fieldset[name=code] { display: contents }
