.panel.doubles { background: #ffe1dd }
p, ul { margin: 0; padding: 0 }
li { display: flex; flex-wrap: wrap; align-items: center; gap: 0.25rem 0.5rem; margin: 0; padding-block: 0.4rem }
li div { flex: 1 1 18rem; max-width: 26rem }
