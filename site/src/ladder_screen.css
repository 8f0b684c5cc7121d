.rung { display: grid; grid-template-columns: 3.25rem 1fr; gap: 1rem }
.bands { padding-block: 1rem }
.rung + .rung .bands { border-top: 1px dashed var(--input) }

/* Two uprights that run from row to row, and a crossbar with the rung's number on a ball. */
.rails { display: grid; place-items: center; border-inline: 4px solid var(--primary); background: linear-gradient(var(--primary) 0 0) center / 100% 4px no-repeat }
.rails span { display: grid; place-items: center; width: 1.9rem; height: 1.9rem; border: 2px solid var(--primary); border-radius: 50%; background: var(--ball); color: var(--grass); font-weight: 700 }
