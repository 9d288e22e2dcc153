header {
  display: grid;
  grid-template-columns: minmax(0, 1fr) auto;
  align-items: center;
  gap: 0.25rem 1rem;
}

.heading:has(.topic-time) > * { line-height: 1.2 }

h1 {
  overflow: hidden;
  font-size: clamp(1.15rem, 3vw, 1.75rem);
  text-overflow: ellipsis;
  white-space: nowrap;
}

.timing, .tools { display: flex; align-items: center; justify-content: end; gap: 0.375rem }
.timing { gap: 0.625rem }
.tools :global(button) { flex: none }

.caption { color: var(--muted-foreground); line-height: 1.2; overflow-wrap: anywhere }

[role="timer"] { font-variant-numeric: tabular-nums; white-space: nowrap }
[role="timer"] b { font-size: 2em; letter-spacing: -0.02em }

/* A long name is cut short, so that the time beside it stays in view. */
.topic-time { font-size: 1.1em; font-variant-numeric: tabular-nums; white-space: nowrap }

.topic-time span {
  display: inline-block;
  max-width: calc(100% - 6.5em);
  overflow: hidden;
  text-overflow: ellipsis;
  vertical-align: bottom;
}

.over { color: var(--destructive) }

@media (min-width: 56rem) {
  header { grid-template-columns: minmax(0, 2fr) auto minmax(0, 3fr) }

  /* However many lines Undo's words take, they mustn't make the bar taller and move the names. */
  .caption { margin-block: -2rem }
}

/* There's no room for the words beside Undo here, so they're just above it. */
@media (56rem <= width < 90rem) {
  header { grid-template-columns: minmax(0, 1fr) auto auto; margin-top: 0.5rem }
  .tools { position: relative; align-self: stretch }

  .caption {
    position: absolute;
    inset: auto 0 100% auto;
    min-width: 100%;
    margin: 0;
    white-space: nowrap;
  }
}

/* On a phone, the time left stays at the top and Undo under the thumb, however far the names have
   been scrolled. */
@media (width < 56rem) {
  header {
    position: sticky;
    top: 0;
    z-index: 3;
    height: var(--top-bar-height);
    background: var(--paper);
  }

  .heading { display: contents }
  .topic-time { grid-area: 2 / 1 / auto / -1; align-self: start }

  .tools {
    position: fixed;
    inset: auto 0 0;
    padding: 0.5rem 0.625rem;
    border-top: 1px solid var(--border);
    background: var(--card);
  }

  .caption { flex: 1 }
}

/* On a narrow one, the words have a row to themselves. */
@media (width < 40rem) {
  .tools { flex-wrap: wrap; justify-content: space-between; column-gap: 0 }
  .tools :global(button.outlined) { padding-inline: 0.625rem }
  .caption { flex-basis: 100% }
}
