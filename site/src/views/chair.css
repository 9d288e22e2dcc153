main {
  display: grid;
  grid-template-columns: minmax(0, 1fr);
  gap: 0.75rem;
  max-width: 96rem;
  margin-inline: auto;
  padding: 0.875rem clamp(0.625rem, 2vw, 1.5rem) 1.5rem;
}

.desk { display: flex; flex-direction: column; gap: 0.75rem }

@media (width < 56rem) {
  /* In a grid, the top bar could only stick within its own row. */
  main {
    --top-bar-height: 3rem;
    display: flex;
    flex-direction: column;
    /* This leaves room for Undo's bar, with the longest words that it can have. */
    padding-block: 0.5rem 8.5rem;
  }

  main:has(:global(.topic-time)) { --top-bar-height: 4.25rem }
  .speaker { display: grid; gap: 0.5rem; padding-block: 0.25rem; background: var(--paper) }
  .segmented { display: flex; width: 100% }
  .segmented button { flex: 1; min-height: 2.25rem }
  .shows-queue .people, .desk:not(.shows-queue) .waiting { display: none }
}

@media (width < 56rem) and (min-height: 40rem) {
  .speaker { position: sticky; top: var(--top-bar-height); z-index: 2 }
}

@media (min-width: 56rem) {
  .desk {
    display: grid;
    grid-template: "people speaker" auto "people waiting" 1fr / minmax(0, 1fr) clamp(22rem, 34vw, 30rem);
    align-items: start;
    column-gap: 1.25rem;
  }

  .speaker { grid-area: speaker }
  .segmented { display: none }
  .people { grid-area: people }
  .waiting { grid-area: waiting }
}

/* The names and the queue scroll by themselves, so the clock, the speaker and Undo stay in view. */
@media screen and (min-width: 56rem) {
  main {
    grid-template-rows: auto auto minmax(0, 1fr);
    height: 100dvh;
    min-height: 24rem;
    padding-bottom: 0;
  }

  .desk { grid-template-rows: auto minmax(0, 1fr) }
  .people, .waiting { align-self: stretch; overflow-y: auto; padding-bottom: 1.5rem }
}
