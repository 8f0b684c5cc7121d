.home { display: grid; align-items: start; gap: 2rem }
@media (min-width: 60rem) { .home { grid-template-columns: 1fr 24rem } }
