.loop { padding: clamp(.75rem, 2vw, 1.25rem); border: 1px solid var(--clay); border-radius: calc(var(--radius) * 1.5); background: color-mix(in oklab, var(--clay) 7%, var(--background)) }
h2 { display: flex; align-items: center; gap: .5rem; color: var(--clay) }
