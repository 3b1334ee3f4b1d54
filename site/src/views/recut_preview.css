.preview { display: grid; gap: 0.6rem }
p { margin: 0; max-width: none }
.crossed > :global(.title) { margin-inline-start: 0.3em }

.tallies { display: grid; grid-template-columns: repeat(3, 1fr); gap: 0.5rem; margin: 0; padding: 0; list-style: none }
.tallies li { margin: 0; padding: 0.4rem 0.75rem; border-radius: var(--radius); background: var(--paper) }
.tallies li.queried { background: var(--query) }
.tallies b { font-size: 1.4rem }
