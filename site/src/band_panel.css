.court h2 { color: var(--ball); font-family: var(--font-heading); font-size: 1.5rem }
.mates { display: flex; flex-wrap: wrap; gap: .4rem }
.mates li { padding: .2rem .7rem; border-radius: 1rem; background: #ffffff24; overflow-wrap: anywhere }
.suggestion { display: grid; grid-template-columns: 1fr auto; align-items: center; gap: .5rem; padding: 1rem }
.suggestion p { grid-column: 1 / -1 }
