.agenda { display: grid; grid-template-columns: minmax(0, 1fr); gap: 0.375rem }
.agenda :global(li) { padding-block: 0.125rem }
.adding { display: flex; gap: 0.5rem }
.adding input, .topic { flex: 1; min-width: 0; overflow-wrap: anywhere }
.minutes { flex: none; width: 6.25rem }
.minutes :global(input) { min-width: 0; text-align: end }
.minutes :global(input)::placeholder { font-style: italic }
