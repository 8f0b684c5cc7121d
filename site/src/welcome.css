.welcome { display: grid; gap: 2rem; align-items: center; align-content: center; min-height: 100dvh; max-width: 68rem; margin-inline: auto; padding: 1rem }
@media (min-width: 52rem) { .welcome { grid-template-columns: 3fr 2fr } }
.court { gap: 2rem; padding: clamp(2rem, 5vw, 4rem) }
.wordmark { display: flex; align-items: center; gap: .5rem; font-weight: 600 }
h1 { font-size: clamp(1.75rem, 4vw, 2.75rem); line-height: 1.1 }
ol { display: grid; gap: 1rem; margin: 0; padding-inline-start: 1.25rem }
li::marker, strong { color: var(--ball); font-weight: 600 }
strong { display: block }
