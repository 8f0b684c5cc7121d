#round { overflow-wrap: anywhere }
.pair { flex: 1; font-weight: normal }
.left-over { display: flex; flex-wrap: wrap; gap: .5rem 1.25rem }
#round > :is(h3, ul, p) { margin-block: 0 }
