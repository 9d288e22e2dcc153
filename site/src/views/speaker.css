section {
  display: grid;
  grid-template-columns: minmax(0, 1fr);
  gap: 0.875rem;
  padding: 1rem 1.125rem;
  border-radius: 14px;
  background: var(--stage);
  color: var(--stage-ink);
}

/* Sizes are in ems, so that one font size scales the whole display. */
.now {
  --timer: var(--stage-glow);
  display: grid;
  grid-template-columns: minmax(0, 1fr) auto;
  align-items: baseline;
  gap: 0.3em 0.75em;
}

.now.over { --timer: var(--stage-alarm) }
.now p { color: var(--stage-muted) }
.eyebrow { font-size: 0.8em }
.chain { justify-self: end; font-size: 0.9em }
h2 { font-size: 2.5em; line-height: 1.2; overflow-wrap: anywhere }
.open h2 { grid-column: 1 / -1; color: var(--stage-muted); font-style: italic; font-weight: 400 }
/* A long name mustn't make the card taller, which would move the buttons. */
section h2 { overflow: hidden; text-overflow: ellipsis; white-space: nowrap }
.length { justify-self: end; line-height: 1; font-variant-numeric: tabular-nums }
.length b { color: var(--timer); font-size: 2.2em }
.bar { grid-column: 1 / -1; height: 0.4em; overflow: hidden; border-radius: 1em; background: #fff2 }
.bar div { height: 100%; background: var(--timer); transition: width 0.3s }

.buttons { display: flex; gap: 0.5rem }
button { min-height: 2.875rem; background: #fff2; color: inherit; font-size: 1rem }
button:hover:enabled { filter: brightness(1.08) }
.next { flex: 1; min-width: 0; font-weight: 700 }
.next span { overflow: hidden; text-overflow: ellipsis; white-space: nowrap }
.next:enabled { background: var(--stage-glow); color: #2b2205 }
button:focus-visible { outline-color: var(--stage-ink) }
