@import "stet/look";

/* An editor's blue pencil, on warm paper. */
@palette { color: #2f4b9c; gray: warm }

:root {
  --font-copy: "Iowan Old Style", Charter, Georgia, "Liberation Serif", serif;
  --font-heading: var(--font-copy);
  --keep: light-dark(#1d6b40, #79d19f);
  --change: light-dark(#8f5200, #f0b95e);
  --cut: light-dark(#b02a2a, #f59393);
}

main { overflow-wrap: anywhere }
h1 { font-size: 2rem }
h2 { font-family: var(--font-heading); font-size: 1.4rem; outline: none }
p { margin-block: 0 }
.alert { max-width: none }
.columns.top { align-items: start }
.changes, .copy-field { font: 1.15rem/1.6 var(--font-copy) }
.copy-field { min-height: 18rem; max-height: none }
.approval, .with-buttons { flex-wrap: wrap; align-items: center }
.short-form { max-width: 38rem }

/* What people write is shown with its spaces. The last two are Stet's questions and unsaved drafts. */
.copy, .quoted, .excerpt, .comment, .confirm p, .draft dd { white-space: break-spaces }

.sign-in { width: 100%; max-width: 24rem; margin-inline: auto }
.signed-out { visibility: hidden }
.sign-in-again { width: 26rem; border: 0; background: none; box-shadow: none }
.sign-in-again[open] { display: grid; gap: 1rem }
.sign-in-again > .row { order: -1 }
.sign-in-again::backdrop { background: var(--background) }
fieldset[name=code] { display: contents }
