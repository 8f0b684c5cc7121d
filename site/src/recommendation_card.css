.card { display: flex; flex-wrap: wrap; align-items: center; gap: 1rem; border: 2px solid var(--primary); background: color-mix(in oklab, var(--ball) 22%, var(--background)) }
.about { display: grid; gap: .25rem; flex: 1 1 16rem; min-width: 0 }
.about > * { margin-block: 0 }
h2 { font-family: var(--font-heading); font-size: 1.35rem }
