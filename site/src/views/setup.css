main {
  display: grid;
  grid-template-columns: repeat(auto-fit, minmax(min(24rem, 100%), 1fr));
  align-items: start;
  gap: 2rem 4rem;
  max-width: 72rem;
  margin-inline: auto;
  padding: clamp(1rem, 7vh, 5rem) clamp(1rem, 3vw, 2rem) 2rem;
}

.alert { grid-column: 1 / -1 }
.pitch { display: grid; justify-items: start; gap: 1.75rem; padding-top: 1rem }
h1 { font-size: clamp(2.6rem, 7vw, 5.5rem); line-height: 0.98; letter-spacing: -0.03em }
em { color: var(--primary-text) }
.lead { font-size: 1.2rem; line-height: 1.5; color: var(--muted-foreground) }
ul { display: grid; gap: 0.875rem; margin: 0; padding: 0; font-size: 1rem }
li { display: flex; align-items: center; gap: 0.875rem }

li > span {
  display: grid;
  flex: none;
  place-items: center;
  width: 2.5rem;
  height: 2.5rem;
  border-radius: 50%;
  background: var(--kind);
  color: var(--card);
}

.panel { padding: clamp(1rem, 3vw, 1.75rem); box-shadow: 0 18px 50px -24px #14332f55 }
button { min-height: 2.75rem; padding-inline: 1.25rem; font-size: 1rem }
