.queries { display: grid; grid-template-columns: repeat(auto-fit, minmax(min(28rem, 100%), 1fr)); gap: 1.5rem }
.panel.query { display: flex; flex-direction: column; gap: 0.5rem; background: #fff3bf }
h2 { display: flex; flex-wrap: wrap; align-items: center; gap: 0.3rem 0.75rem; font-size: 1.1rem }
.cause { margin: 0; overflow-wrap: anywhere }

dl { display: grid; grid-template-columns: auto 1fr; gap: 0.15rem 0.75rem; align-items: baseline; margin: 0 }
dt, dd { margin: 0 }
dd { display: flex; flex-wrap: wrap; align-items: baseline; gap: 0 1rem }

.row { --gap: 0.5rem; margin-top: auto; padding-top: 0.25rem }
button { border: 1.5px solid var(--ink); background: white; color: var(--ink); font-weight: 600 }
button:hover { box-shadow: 2px 2px 0 var(--ink) }
button.accept { background: var(--query) }
