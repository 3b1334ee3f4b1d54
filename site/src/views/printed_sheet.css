.sheet > * + *, section > * + * { margin-top: 0.75rem }
.sheet > section { margin-top: 1.25rem }
.sheet .hint { max-width: none; margin-top: 0.5rem; font-size: 0.75rem }
header { display: flex; flex-wrap: wrap; align-items: center; justify-content: space-between; gap: 0.75rem; padding-bottom: 0.6rem; border-bottom: 3px double var(--ink) }
h2 { font-size: 1.5rem; letter-spacing: 0.04em; text-transform: uppercase }
.printing-date { margin: 0 auto 0 0.5rem }
h3 { break-after: avoid }

.stamp { margin: 0.4rem 0.25rem; padding: 0.2rem 0.75rem; border: 3px solid; border-radius: 6px; font-weight: 900; letter-spacing: 0.06em; text-transform: uppercase; rotate: -2deg }
.stamp, .standing { color: #b3261e }
.final { color: #17703a }

.particulars { display: grid; grid-template-columns: repeat(auto-fill, minmax(min(13.5rem, 100%), 1fr)); gap: 0.5rem 1rem }
dt { margin: 0; font-size: 0.75rem }
dd { margin: 0; font-weight: 600; overflow-wrap: anywhere }

.sheet :global(:is(td, th)) { height: auto; padding-block: 0.4rem; font-size: 0.85rem; vertical-align: baseline }
.sheet :global(td.wrap) { min-width: 9rem }
.sheet :global(.tag) { display: inline-block; line-height: 1.2 }
.piece { overflow-wrap: anywhere }
.sheet :global(.credits small) { display: block }
.totals, .sheet :global(tr) { break-inside: avoid }
.grand-total { max-width: none; margin-top: 0; padding-top: 0.5rem; border-top: 2px solid var(--ink); font-weight: 800; text-align: end }

@media screen {
  .running-head, .printing-date, .end-below { display: none }
  .sheet { padding: clamp(0.75rem, 2.5vw, 2rem); border: 1px solid var(--border); box-shadow: 0 2px 10px #0002 }
}

/* A table's header is repeated on each page. Unlike a margin, it grows to fit a long title. */
@media print {
  .pages { display: table; width: 100%; table-layout: fixed }
  .running-head { display: table-header-group; break-inside: avoid }
  .running-head p { display: flex; justify-content: space-between; gap: 2rem; max-width: none; margin: 0; padding-bottom: 0.6rem; font-size: 0.85rem; overflow-wrap: anywhere }
  .standing { white-space: nowrap }
}

/* On paper a cue's end goes below its start, and the credits get all the width that's left. */
@media print {
  .cues :global(:is(td, th)) { padding-inline: 0.35rem }
  .cues :global(tr > :nth-child(-n + 6)) { width: 0 }
  .cues :global(td.wrap:nth-child(2)) { min-width: 7.25rem }
  .cues :global(th:nth-child(4))::after { content: " / End" }
  .cues :global(tr > :nth-child(5)) { display: none }
  .cues :global(td.wrap:nth-child(n + 7)) { min-width: 15.25rem; border-inline-start: 1px solid var(--border) }
}
