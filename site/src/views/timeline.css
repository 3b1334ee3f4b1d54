.panel.timeline { padding-block: 0.9rem 0.6rem }
.scroller { margin-inline: -0.75rem; padding-inline: 0.75rem; overflow-x: auto }
.reel { position: relative; padding-bottom: 1.1rem }

.ruler { position: relative; height: 1.4rem; overflow: hidden }
.ruler span { position: absolute; height: 100%; padding-left: 0.3rem; border-left: 1px solid var(--ink); color: var(--muted-foreground); font-size: 0.75rem }

/* The two gradients are the rows of sprocket holes. */
.film {
  --holes: linear-gradient(90deg, transparent 6px, var(--paper) 0 14px, transparent 0);
  display: grid;
  grid-template-columns: 100%;
  grid-auto-rows: 2.1rem;
  gap: 4px;
  padding-block: 20px;
  border-radius: 4px;
  background: var(--holes) 0 6px / 20px 7px repeat-x, var(--holes) 0 calc(100% - 6px) / 20px 7px repeat-x, var(--ink);
}
.silent { align-self: center; margin: 0 1rem; color: var(--paper); font-style: italic }

.clip {
  container-type: inline-size;
  grid-column: 1;
  min-width: 4px;
  min-height: 0;
  padding: 0;
  overflow: hidden;
  border-radius: 6px;
  background-color: var(--tint);
  box-shadow: 0 0 0 1px var(--ink);
  color: var(--ink);
  font-size: 0.8rem;
}
.clip span { display: block; padding-inline: min(0.4rem, 12%) 0; mask: linear-gradient(to left, transparent, black min(1rem, 25%)); overflow: hidden; text-align: start; white-space: nowrap }
.clip.doubled { outline: 3px dotted var(--primary); outline-offset: -3px; box-shadow: 0 0 0 2px white }
.clip:hover, .clip:focus-visible { outline: 2px solid white; outline-offset: 1px }
.clip.queried { background: repeating-linear-gradient(135deg, var(--query) 0 7px, #fff3bf 0 14px) }

/* Half of a number would mislead, so a narrow cue has only its tooltip until it's zoomed. */
@container (max-width: 1.6rem) { .clip span { opacity: 0 } }

.splice { position: absolute; top: 1.2rem; bottom: 0; width: 3px; margin-left: -1.5px; background: var(--primary); pointer-events: none }
.splice span { position: absolute; bottom: 0; left: 50%; translate: -50% }

.zoom { display: flex; align-items: center; gap: 0.5rem; font-size: 0.875rem }
.zoom input { width: 8rem }

/* After a recut, the later cues are seen to slide into their new places. */
@media (prefers-reduced-motion: no-preference) {
  .clip { transition: margin-left 0.5s, width 0.5s }
}
