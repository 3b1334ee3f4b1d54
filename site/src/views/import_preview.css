.preview { display: grid; grid-template-columns: minmax(0, 1fr); gap: 0.75rem }
p { margin: 0; max-width: none }
.preview :global(h3) { font-size: 1rem }
abbr { text-decoration: none }

/* A long list scrolls by itself, to keep the form's buttons within reach. A table only draws the rows in view. */
.alert, .preview :global(.whole-table) { max-height: 19rem; overflow: auto }
.preview :global(.whole-table) { border: 1.5px solid var(--ink); border-radius: var(--radius) }
.alert { display: block; margin: 0; list-style: none; overflow-wrap: anywhere }
.alert li { margin: 0.15rem 0; max-width: none }

@media (max-width: 40rem) {
  .preview :global(.whole-table) { padding-inline: 0.5rem }
}
