.band { display: grid; align-content: start; gap: .75rem; padding: 1rem; overflow-wrap: anywhere }
.band > * { margin-block: 0 }
.names { display: flex; flex-wrap: wrap; gap: .5rem 1.25rem }
.compared { display: flex; flex-wrap: wrap; gap: .25rem 1.25rem; font-size: .875rem }
.compared:empty { display: none }
.compared p { display: flex; align-items: center; gap: .35rem }
