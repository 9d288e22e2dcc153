ul {
  display: grid;
  grid-template-columns: repeat(auto-fill, minmax(min(11.5rem, 48%), 1fr));
  gap: 0.5rem;
  margin: 0;
  padding: 0;
}

.tile {
  container-type: inline-size;
  display: grid;
  grid-template: 1fr auto / minmax(0, 1fr);
  overflow: hidden;
  border: 1px solid var(--border);
  border-radius: 12px;
  background: var(--card);
}

.tile.raised { border-color: var(--kind); background: var(--kind-soft) }
.tile.speaking { border-color: var(--stage); background: var(--stage); color: var(--stage-ink) }
.speaking .name small { color: var(--stage-glow) }
.tile button { border-radius: 0; outline-offset: -3px; cursor: pointer }

.name {
  position: relative;
  display: grid;
  place-content: center stretch;
  gap: 0.125rem;
  padding: 0.625rem 0.75rem;
  text-align: start;
}

.name b {
  padding-inline-end: 1.625rem;
  font-size: 1.1rem;
  line-height: 1.25;
  overflow-wrap: anywhere;
}

.name small { display: flex; align-items: center; gap: 0.375rem; color: var(--muted-foreground) }
.name i { width: 0.5rem; height: 0.5rem; border-radius: 50%; background: var(--warning-mark) }

.position {
  position: absolute;
  inset: 0.5rem 0.5rem auto auto;
  display: grid;
  place-items: center;
  width: 1.625rem;
  height: 1.625rem;
  border-radius: 50%;
  background: var(--kind);
  color: var(--card);
  font-size: 0.85rem;
  font-weight: 700;
}

.marks { display: flex; border-top: 1px solid color-mix(in srgb, currentColor 10%, transparent) }

.mark {
  display: flex;
  flex: auto;
  align-items: center;
  justify-content: center;
  gap: 0.25rem;
  width: auto;
  min-height: 2.5rem;
  padding: 0 0.25rem;
  color: color-mix(in srgb, currentColor 72%, transparent);
  font-size: 0.75rem;
}

@media (hover: hover) {
  .name:hover, .mark:hover { background: color-mix(in srgb, currentColor 7%, transparent) }
}

.mark[aria-pressed="true"] { background: var(--kind); color: var(--card) }
.park { display: flex; padding-inline: 0.25rem; font-size: 0.85rem }
.filled { color: var(--warning-mark) }
.filled :global(svg) { fill: currentColor }

@container (max-width: 11rem) {
  .mark[aria-pressed] :global(svg) { display: none }
}
