main {
  display: grid;
  grid-template: auto 1fr auto / minmax(0, 5fr) minmax(0, 3fr);
  align-items: center;
  gap: 1em 3.5em;
  min-height: 100dvh;
  padding: 1.5em 2.5em;
  background: var(--stage);
  color: var(--stage-ink);
  font-size: min(1.7vw, 2.7vh);
  line-height: 1.3;
}

header, footer { grid-column: 1 / -1 }
header { display: flex; align-items: baseline; justify-content: space-between; gap: 1em }
h1 { font-size: 2em }
header :global(.topic-time) { flex: 1 0 12em; min-width: 0; font-size: 1.4em; text-align: end }
.notice { grid-area: 2 / 1 / auto / -1; font-size: 3em; text-align: center }
.floor { font-size: 1.5em }
section { display: grid; gap: 0.5em }
h2.eyebrow { font-size: 0.9em }
ol { margin: 0; padding: 0 }

li {
  display: grid;
  grid-template-columns: minmax(0, 1fr) auto;
  align-items: baseline;
  padding-block: 0.4em;
  border-top: 1px solid #fff2;
}

b { font-size: 1.7em; overflow-wrap: anywhere }
small { display: flex; align-items: center; gap: 0.4em; color: var(--kind); font-size: 0.9em }
footer { font-size: 0.7em }
