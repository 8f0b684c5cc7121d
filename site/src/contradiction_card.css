.explained { display: grid; align-items: center; gap: 1rem 2rem }
@media (min-width: 52rem) { .explained { grid-template-columns: 2fr 3fr } }
.leg small { display: flex; gap: .25rem .5rem }
