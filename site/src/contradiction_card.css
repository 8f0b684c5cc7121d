.explained { display: grid; align-items: center; gap: 1rem 2rem }
@media (min-width: 52rem) { .explained { grid-template-columns: 2fr 3fr } }
.leg small { display: flex; gap: .25rem .5rem }
.leg { flex-wrap: wrap }
.leg > :first-child { flex: 1 1 13rem }
.leg > .remedies { flex: 0 1 auto }
