main {
  display: grid;
  grid-template-columns: minmax(0, 1fr);
  gap: 1.25rem;
  max-width: 72rem;
  margin-inline: auto;
  padding: 2rem clamp(0.625rem, 3vw, 2rem);
}

header {
  display: flex;
  flex-wrap: wrap;
  align-items: end;
  justify-content: space-between;
  gap: 1rem;
}

h1 { font-size: clamp(1.75rem, 5vw, 2.5rem); line-height: 1.2 }
h1, li { overflow-wrap: anywhere }
h2 { font-size: 1.35rem }
dl { margin: 0 }
dl > div { padding-top: 0; border: 0 }
.legend { display: flex; flex-wrap: wrap; gap: 0 1rem; margin-top: -0.75rem }
.legend small { display: flex; align-items: center; gap: 0.3rem; color: var(--kind) }
section { display: grid; grid-template-columns: minmax(0, 1fr); gap: 0.625rem }
.findings { display: flex; flex-wrap: wrap; align-items: start; gap: 1.25rem }
.left-waiting { display: grid; flex: 1 1 22rem; gap: 1.25rem }
.times { flex: 3 1 32rem; min-width: 0 }
ul { display: grid; gap: 0.625rem; margin: 0; padding: 0 }
li { display: flex; align-items: center; gap: 0.75rem }
li > div { display: grid }
.topic-times b { flex: 1 }
.topic-times span { font-variant-numeric: tabular-nums; white-space: nowrap }
