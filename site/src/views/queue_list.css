section { container-type: inline-size; display: grid; gap: 0.5rem; outline: none }
ol { margin: 0; padding: 0 }
li { display: flex; align-items: center; gap: 0.25rem; border-top: 1px solid var(--border) }
.nobody { padding-block: 1rem; color: var(--muted-foreground) }

.call {
  display: flex;
  flex: 1;
  align-items: center;
  gap: 0.75rem;
  min-width: 0;
  padding-block: 0.3rem;
  text-align: start;
}

.who { display: flex; flex: 1; flex-wrap: wrap; align-items: center; gap: 0 0.5rem }
.who b { min-width: 4.25rem; font-size: 1rem; overflow-wrap: anywhere }
.reason { display: flex; align-items: center; gap: 0.3rem; color: var(--kind) }

.position {
  display: grid;
  flex: none;
  place-items: center;
  width: 1.625rem;
  height: 1.625rem;
  border-radius: 50%;
  background: var(--kind-soft);
  color: var(--kind);
  font-weight: 700;
}

.call:disabled { opacity: 1; cursor: default }

.outlook {
  display: flex;
  flex-wrap: wrap;
  align-items: baseline;
  justify-content: space-between;
  gap: 0 1rem;
}

.outlook h2 { font-size: 1.25rem }

.outlook p, .wait {
  color: var(--muted-foreground);
  font-variant-numeric: tabular-nums;
}

.wait { white-space: nowrap }

.outlook .behind { flex-basis: 100%; color: var(--foreground); font-weight: 600 }

.left-on { display: flex; align-items: center; justify-content: space-between; gap: 0.75rem }
.left-on button { flex: none }

h3, .outlook p { overflow-wrap: anywhere }

.runs-out { gap: 0.625rem; border: 0; color: var(--destructive) }
.runs-out::before, .runs-out::after { content: ""; flex: 1; border-top: 2px dashed }
.runs-out + li { border: 0 }
.misfit .wait { color: var(--destructive) }
.misfit .position { border: 1px dashed; background: none; color: var(--muted-foreground) }

@container (width < 24rem) {
  .who { display: grid }
}
