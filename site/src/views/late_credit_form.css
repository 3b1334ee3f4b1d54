/* A long list scrolls by itself, to keep the credit and the form's buttons within reach. */
.ticks { min-width: 0 }
.ticks :global(.whole-table) { max-height: max(12rem, 92dvh - 23rem); overflow: auto; border: 1.5px solid var(--ink); border-radius: var(--radius) }

/* Each new share is level with the old one. */
@media (width > 40rem) {
  .ticks :global(td) { padding-block: 0.5rem; vertical-align: top }
  .ticks :global(td.full-line) { width: 36% }
}

@media (max-width: 40rem) {
  .ticks :global(td.full-line) { flex-basis: 100% }
}
