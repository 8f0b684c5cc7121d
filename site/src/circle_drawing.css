svg { width: 100%; max-width: 26rem; height: auto; margin-inline: auto }
.arc { color: var(--clay) }
.arc.even { color: var(--primary-text) }
.arc path { fill: none; stroke: currentColor; stroke-width: 3 }
.arc circle { fill: currentColor }
.arc .sign { stroke: var(--card); stroke-width: 2; stroke-linecap: round; stroke-linejoin: round }
.stop { fill: var(--ball); stroke: var(--grass); stroke-width: 2 }
.place { display: flex; justify-content: center }
.left { justify-content: right }
.right { justify-content: left }
.first-name { overflow: hidden; text-overflow: ellipsis; white-space: nowrap; font-size: 14px; font-weight: 600; line-height: 24px }
