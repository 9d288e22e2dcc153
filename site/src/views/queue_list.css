section { display: grid; gap: 0.5rem; outline: none }
ol { margin: 0; padding: 0 }
li { display: flex; align-items: center; gap: 0.25rem; border-top: 1px solid var(--border) }
.nobody { padding-block: 1rem; color: var(--muted-foreground) }
.call { display: flex; flex: 1; align-items: center; gap: 0.75rem; min-width: 0; padding-block: 0.4rem; text-align: start }
.who { display: grid; flex: 1; line-height: 1.3; overflow-wrap: anywhere }
.who b { font-size: 1rem }
.reason { display: flex; align-items: center; gap: 0.3rem; color: var(--kind) }

.position {
  display: grid;
  flex: none;
  place-items: center;
  width: 1.875rem;
  height: 1.875rem;
  border-radius: 50%;
  background: var(--kind-soft);
  color: var(--kind);
  font-weight: 700;
}
