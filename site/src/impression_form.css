form { flex-basis: 100%; max-width: none }
.choices { display: grid; grid-template-columns: repeat(3, 1fr); gap: .5rem; width: 100% }
.choice { position: relative; display: grid; grid-template-columns: 1fr; justify-items: center; gap: .25rem; padding: .75rem .25rem; border: 1px solid var(--input); border-radius: var(--radius); font-weight: 600; cursor: pointer }
.choice:hover { background: var(--muted) }
.choice:has(:checked) { border-color: var(--grass); background: var(--ball); color: var(--grass) }
.choice:has(:focus-visible) { outline: 2px solid var(--ring); outline-offset: 2px }
.row { justify-content: end }
.promise { flex: 1 1 14rem }
