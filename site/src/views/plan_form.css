form { display: grid; grid-template-columns: minmax(0, 1fr); gap: 1.125rem }
.group { display: grid; grid-template-columns: minmax(0, 1fr); gap: 0.375rem }
.numbers { display: grid; grid-template-columns: 1fr 1fr; align-items: end; gap: 0.875rem }
.numbers :global(input) { width: 100%; min-width: 0 }
footer { display: flex; flex-wrap: wrap; align-items: center; gap: 0.75rem }
