.welcome { max-width: none; margin: 0 0 -0.5rem; padding: 0.5rem 1rem; border: 1.5px dashed var(--ink); border-radius: var(--radius) }
.welcome button { font-weight: 700 }

.masthead { display: flex; flex-wrap: wrap; align-items: end; justify-content: space-between; gap: 0.5rem 2rem }
.series { margin: 0; color: var(--primary-text); font-size: 0.85rem; font-weight: 800; letter-spacing: 0.08em; text-transform: uppercase }
h1 { margin: 0.1rem 0 0.6rem; font-size: clamp(1.6rem, 4vw, 2.5rem); font-weight: 900; line-height: 1.1; overflow-wrap: anywhere }

.figures { display: flex; flex-wrap: wrap; gap: 0.2rem 1.5rem; margin: 0 }
.figures div { display: flex; align-items: baseline; gap: 0.5rem }
.figures dt { color: var(--muted-foreground); font-weight: 400 }
.figures dd { margin: 0; color: var(--foreground); font-weight: 700 }

.verdict { --mood: #a9d8f5; display: flex; align-items: center; gap: 1rem; margin-inline-start: auto }
.verdict.is-held-up { --mood: var(--query) }
.verdict.is-ready { --mood: #9be3ae }

.bubble {
  position: relative;
  margin: 1.5rem 0 0;
  padding: 0.7rem 1.1rem;
  border: 2px solid var(--ink);
  border-radius: 1.1rem;
  background: var(--mood);
  color: var(--ink);
  font-size: 1.1rem;
  font-weight: 800;
  rotate: -2deg;
}
.bubble::after {
  content: "";
  position: absolute;
  top: calc(50% - 7px);
  right: -8px;
  width: 14px;
  height: 14px;
  border: solid var(--ink);
  border-width: 2px 2px 0 0;
  background: inherit;
  rotate: 45deg;
}

.mascot { flex: none; width: clamp(4rem, 9vw, 6rem); fill: none; stroke: var(--ink); stroke-width: 3; stroke-linecap: round; stroke-linejoin: round }
.mascot .body { fill: var(--mood) }

@media (prefers-reduced-motion: no-preference) {
  .is-ready .mascot { animation: hop 0.45s ease-in-out 3 }
}
@keyframes hop { 50% { translate: 0 -12px; rotate: 6deg } }
