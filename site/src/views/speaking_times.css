.spoken-for { display: flex; align-items: center; gap: 0.5rem }
.track { flex: 1; min-width: clamp(8rem, 17vw, 14rem) }
.figure { min-width: 2.75rem; text-align: end }

i {
  display: block;
  height: 0.625rem;
  border-radius: 1rem;
  background: var(--chart-1);
  print-color-adjust: exact;
}

.on-panel :global(tr) { --row-background: var(--card) }
.on-panel :global(th) { background: var(--card) }
