section { display: grid; gap: 0.5rem; outline: none }
ol { margin: 0; padding: 0 }
li { display: flex; align-items: center; gap: 0.25rem; border-top: 1px solid var(--border) }
.nobody { padding-block: 1rem; color: var(--muted-foreground) }
.call { display: flex; flex: 1; align-items: center; gap: 0.75rem; min-width: 0; padding-block: 0.3rem; text-align: start }
.who { display: flex; flex: 1; flex-wrap: wrap; align-items: center; gap: 0 0.5rem }
.who b { min-width: 4.25rem; font-size: 1rem; overflow-wrap: anywhere }
.reason { display: flex; align-items: center; gap: 0.3rem; color: var(--kind) }

.position {
  display: grid;
  flex: none;
  place-items: center;
  width: 1.625rem;
  height: 1.625rem;
  border-radius: 50%;
  background: var(--kind-soft);
  color: var(--kind);
  font-weight: 700;
}
