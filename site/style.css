@import "stet/look";

@palette { color: #17695c; gray: warm }

:root {
  --font-heading: "Iowan Old Style", "Palatino Linotype", Palatino, Georgia, "Liberation Serif", serif;
  --radius: 10px;
  --paper: light-dark(#f6f2ea, #151716);
  --stage: light-dark(#14332f, #17302c);
  --stage-ink: #f7f3e8;
  --stage-muted: #b4cbc4;
  --stage-glow: #ffd479;
  --stage-alarm: #ffa08f;
}

html, body { background: var(--paper) }

/* Gaps do all the spacing. */
h1, h2, h3, p { margin: 0 }
dialog h2 { margin-bottom: 1rem }

/* Save and Cancel stay in view, and a field that gets the focus is scrolled clear of them. */
dialog.settings { padding-bottom: 0; scroll-padding-bottom: 8rem }
dialog.settings :is(form, footer) { row-gap: 0.75rem; background: inherit }
dialog.settings footer { position: sticky; bottom: 0; z-index: 1; padding-block: 0.75rem }
dialog.settings footer p { flex-basis: 100% }

/* The look's gray buttons get lost on the paper. */
button.outlined {
  background: var(--card);
  box-shadow: 0 0 0 1px color-mix(in srgb, currentColor 20%, transparent);
}

button.outlined:hover { background: var(--secondary) }

/* The chair taps quickly, and a double tap shouldn't zoom. */
button { touch-action: manipulation }

/* Each kind of hand has one color, wherever it's drawn. */
.kind-point { --kind: light-dark(#17695c, #6fd0bd); --kind-soft: light-dark(#dcf0ea, #1b3833) }
.kind-reply { --kind: light-dark(#a34d08, #f5b26b); --kind-soft: light-dark(#fde9d0, #42301b) }
.kind-procedure { --kind: light-dark(#6143b5, #bfaaf7); --kind-soft: light-dark(#eae3fb, #322a4d) }

.panel {
  padding: 1rem 1.125rem;
  border: 1px solid var(--border);
  border-radius: 14px;
  background: var(--card);
}

.eyebrow {
  font: 700 0.72rem/1.4 var(--font-sans);
  letter-spacing: 0.09em;
  text-transform: uppercase;
}

@media print {
  .screen-only { display: none }
}
