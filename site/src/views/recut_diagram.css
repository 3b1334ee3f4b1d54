.diagram { display: grid; gap: 0.2rem; margin: 0 }
small { color: var(--muted-foreground); font-size: 0.7rem; font-weight: 800; letter-spacing: 0.08em; text-transform: uppercase }
svg { width: 100%; height: 7.5rem }

.picture { fill: var(--ink) }
/* The outline keeps a recut of a frame or two in sight. */
.edit { fill: var(--primary); stroke: var(--primary); stroke-width: 2px; vector-effect: non-scaling-stroke }
.move { fill: var(--tint) }
.move polygon { opacity: 0.35 }
.move.across { fill: var(--query) }
.move.across polygon { opacity: 0.7 }
.move rect { stroke: var(--ink); stroke-width: 1px; vector-effect: non-scaling-stroke }
