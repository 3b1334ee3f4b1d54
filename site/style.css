@import "stet/look";

@palette { color: #d23c2a; gray: warm }

/* The page is drawn like a cel: flat paint inside ink lines, on cream paper. */
:root {
  --ink: #261f2e;
  --paper: #fdf5e2;
  --query: #ffd43b;
  --doubled: #ff8a80;
  --font-size: 15px;
  --radius: 10px;
  --font-heading: ui-rounded, "Arial Rounded MT Bold", "Trebuchet MS", var(--font-sans);
}

/* Each composition has one of these. Yellow is kept for queries. */
.tint-0 { --tint: #d9c3a5 }
.tint-1 { --tint: #ff9d8a }
.tint-2 { --tint: #8fd0f7 }
.tint-3 { --tint: #f7a8d8 }
.tint-4 { --tint: #93dfa8 }
.tint-5 { --tint: #c3b0fa }
.tint-6 { --tint: #7fe0d8 }
.tint-7 { --tint: #ffbe7d }

@media screen { :root:has(:modal) { overflow: hidden } }
html { scroll-padding-top: 4rem }
body { margin: 0 }
.app { display: flex; flex-direction: column; min-height: 100dvh; background: var(--paper) }
h2, h3 { margin: 0; font-weight: 800 }

.top-bar, .app > main { padding-inline: max(1rem, (100% - 74rem) / 2) }
.top-bar { position: sticky; top: 0; z-index: 10; display: flex; align-items: center; gap: 0.25rem; min-height: 3.25rem; border-bottom: 2px solid var(--ink); background: white }
.wordmark { display: flex; align-items: center; gap: 0.5rem; margin-inline-end: auto; font-family: var(--font-heading); font-weight: 900 }
.wordmark svg { color: var(--primary); stroke-width: 3 }
.app > main { display: grid; grid-template-columns: minmax(0, 1fr); gap: 1.5rem; padding-block: 1.25rem 4rem }

.panel, dialog { border: 2px solid var(--ink); border-radius: 16px; background: white; box-shadow: 4px 4px 0 var(--ink) }
dialog:not(.form-dialog) h2 { margin-bottom: 0.75rem }
.panel { padding: clamp(0.75rem, 2vw, 1.25rem) }
button.primary { border: 2px solid var(--ink); box-shadow: 2px 2px 0 var(--ink); font-weight: 700 }

.timecode { font-family: ui-monospace, Menlo, Consolas, "Liberation Mono", monospace; white-space: nowrap }
.aside { display: block; color: var(--muted-foreground); font-size: 0.8em; font-weight: 400; white-space: normal }
.tag { padding: 0.1em 0.6em; border: 1.5px solid var(--ink); border-radius: 1em; color: var(--ink); font-size: 0.8rem; font-weight: 700; white-space: nowrap }
.tag.queried { background: var(--query) }
.tag.doubled { background: var(--doubled) }
.recut-number { display: grid; flex: none; place-items: center; width: 1.4rem; height: 1.4rem; border-radius: 50%; background: var(--primary); color: white; font-size: 0.8rem; font-weight: 800 }

/* The cards for what holds up the sheet: queries and doubled cues. */
.fault-cards { display: grid; grid-template-columns: repeat(auto-fit, minmax(min(28rem, 100%), 1fr)); gap: 1.5rem }
.fault-cards .panel { display: flex; flex-direction: column; gap: 0.5rem }
.fault-cards h2 { display: flex; flex-wrap: wrap; align-items: center; gap: 0.3rem 0.75rem; font-size: 1.1rem }
.fault-cards button { border: 1.5px solid var(--ink); background: white; color: var(--ink); font-weight: 600 }
.fault-cards button:hover { box-shadow: 2px 2px 0 var(--ink) }

/* The warning about unsaved changes keeps to the foot of the window, or of an open form. */
.unsaved { position: sticky; bottom: 0; z-index: 10; display: flex; align-items: center; justify-content: space-between; gap: 0.75rem; padding: 0.5rem 0.75rem; background: var(--doubled); color: var(--ink) }
.unsaved p { max-width: none; margin: 0; font-size: 0.85rem; font-weight: 700; line-height: 1.3 }
.unsaved button { flex: none; border: 1.5px solid var(--ink); background: white; color: var(--ink); font-weight: 600 }
.app > .unsaved { margin-top: auto; padding-inline: max(1rem, (100% - 74rem) / 2); border-top: 2px solid var(--ink) }
dialog > .unsaved { margin-top: 1rem; border: 2px solid var(--ink); border-radius: var(--radius) }
:root:has(.app > .unsaved) { scroll-padding-bottom: 6rem }
.toasts.above-warning { --toasts-inset: auto 1rem 6rem auto }
dialog:has(> .unsaved) { scroll-padding-bottom: 9rem }

/* A long data table has fixed columns, which it sets inline. These size theirs to fit. */
.whole-table { margin-inline: 0; padding-inline: 0 }
.whole-table table { min-width: 0 !important; table-layout: auto !important }
.whole-table :is(td, th) { padding-inline: 0.6rem }
.whole-table, .whole-table tr { --row-background: white }

/* A form hangs from the top, so that its fields stay still while a preview or a message grows. */
.form-dialog { margin-top: 4vh; max-height: 92dvh; width: min(32rem, 100vw - 1.5rem); max-width: none }
.form-dialog.roomy { width: min(54rem, 100vw - 1.5rem) }
.form-dialog form { max-width: none }
.fields { display: grid; grid-template-columns: repeat(auto-fit, minmax(8.5rem, 1fr)); gap: 0.75rem; align-items: end }
.fields .double { grid-column: span 2 }
.form-dialog .segmented { justify-self: start; align-self: start }
.picker { display: grid; grid-template-columns: minmax(0, 1fr) auto; gap: 0.75rem; align-items: end }
.form-dialog label > :is(input:not([type=checkbox]), select) { max-width: none; width: 100%; min-width: 0 }
.hint { margin: 0; color: var(--muted-foreground); font-size: 0.875rem }

@media screen and (max-width: 62rem) {
  .whole-table :is(td, th) { min-width: 0; padding-inline: 0.3rem; font-size: 0.8rem }
}

@media screen and (max-width: 40rem) {
  .wordmark { display: none }
  .top-bar { gap: 0; padding-inline: 0.5rem }
  .top-bar .primary { margin-inline-start: auto }
  .top-bar .primary svg { display: none }

  /* A row is a card here, with three columns, and each figure under its name. */
  :is(#cues, #compositions, #import-cues, #import-compositions) tbody tr[aria-rowindex] {
    display: grid;
    grid-template-columns: repeat(3, 1fr);
    gap: 0.4rem;
    align-items: start;
    padding-inline: 0;

    &::before, &::after { content: none }
    & > * { display: block; margin: 0; padding: 0; text-align: start }
    & > ::before { content: attr(data-label); position: static; display: block; float: none; width: auto; margin: 0; color: var(--muted-foreground); font-size: 0.7rem; font-weight: 400 }
    & > .headline { grid-area: 1 / 1 / 2 / 3; font-size: 0.95rem }
    & > :last-child { grid-area: 1 / 3 }
    & > :is(.headline, :last-child)::before { content: none }
    & > .full-line { grid-column: 1 / -1 }
  }
  :is(#cues, #import-cues) tbody .times { grid-row: 3 }
}

@page {
  size: landscape;
  margin: 12mm;

  @bottom-center { content: "Page " counter(page) " of " counter(pages); font-size: 9pt; font-family: var(--font-sans) }
}

@media print {
  html, body { background: white }
  .app > :not(main), .app > main > :not(.workspace), .screen-only { display: none !important }
  .app, .app > main, .workspace, .workspace [role=tabpanel] { display: block; min-height: 0; padding: 0; border: 0; background: none; box-shadow: none }
}
