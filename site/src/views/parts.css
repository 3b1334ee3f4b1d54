.title { display: inline-flex; align-items: baseline; gap: 0.5em; font-weight: 700; overflow-wrap: anywhere }
.title::before {
  content: "";
  flex: none;
  width: 0.8em;
  height: 0.8em;
  border: 1.5px solid var(--ink);
  border-radius: 50%;
  background: var(--tint);
}

.length small { display: block; white-space: nowrap }
small { color: var(--muted-foreground); font-size: 0.8em }

.credits { display: grid; gap: 0.15em; margin: 0; padding: 0; list-style: none }
.credits li { display: flex; justify-content: space-between; gap: 0.75em; margin: 0 }
.credits span { overflow-wrap: anywhere }
.credits small { display: inline-block }
.credits b { font-variant-numeric: tabular-nums; white-space: nowrap }

.row-buttons { display: flex; justify-content: end }
