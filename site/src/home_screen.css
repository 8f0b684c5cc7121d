.home { display: grid; align-items: start; gap: 2rem }
@media (min-width: 60rem) { .home { grid-template-columns: 1fr 24rem } }
.steps { display: grid; gap: 1rem; margin: 0 }
.steps p { margin: 0 }
.steps a, .steps ::marker { font-weight: 600 }
