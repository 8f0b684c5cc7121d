.hit { display: flex; flex-wrap: wrap; align-items: center; gap: .75rem 1rem; padding: 1rem }
.day { display: grid; align-self: start; width: 4.25rem; padding: .4rem 0; border-radius: var(--radius); background: var(--muted); text-align: center; line-height: 1.3 }
.day small { color: var(--primary-text); font-weight: 600; letter-spacing: .06em; text-transform: uppercase }
.about { display: grid; gap: .15rem; flex: 1 1 11rem; min-width: 0; overflow-wrap: anywhere }
.note { font-style: italic }
.row { margin-inline-start: auto }
