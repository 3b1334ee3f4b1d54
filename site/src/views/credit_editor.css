fieldset { display: grid; gap: 0.5rem; min-width: 0; margin: 0; padding: 0; border: 0 }
legend { padding: 0 0 0.4rem; font-weight: 800 }

.credit { display: grid; grid-template-columns: minmax(0, 1fr) 9.5rem 8rem 6.5rem auto; gap: 0.5rem; align-items: center }
.credit > *, .credit :global(input) { min-width: 0; max-width: none }
.credit :global(input), select, .input { width: 100% }
.input { padding-inline-end: 0.6rem }

.share-bar { display: flex; height: 0.8rem; overflow: hidden; border: 1.5px solid var(--ink); border-radius: 0.4rem }
.share-bar span { background: var(--tint); box-shadow: inset -1px 0 var(--ink); transition: width 0.2s }

@media (max-width: 40rem) {
  .credit { grid-template-columns: minmax(0, 3fr) minmax(0, 2fr) 3rem 2.5rem; margin-bottom: 0.5rem }
  .name { grid-column: 1 / 4 }
  .name:not(:has(~ button)) { grid-column: 1 / -1 }
  .input { grid-column: 3 / 5 }
  .credit > button { grid-area: 1 / 4 }
}
