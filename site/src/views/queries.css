.panel.query { background: #fff3bf }
.cause { margin: 0; overflow-wrap: anywhere }

dl { display: grid; grid-template-columns: auto 1fr; gap: 0.15rem 0.75rem; align-items: baseline; margin: 0 }
dt, dd { margin: 0 }
dd { display: flex; flex-wrap: wrap; align-items: baseline; gap: 0 1rem }

.row { --gap: 0.5rem; margin-top: auto; padding-top: 0.25rem }
.query button.accept { background: var(--query) }
