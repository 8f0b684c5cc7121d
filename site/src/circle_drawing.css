svg { width: 100%; max-width: 26rem; height: auto; margin-inline: auto }
.arc { color: var(--clay) }
.arc.even { color: var(--primary-text) }
.arc path { fill: none; stroke: currentColor; stroke-width: 3 }
.arc circle { fill: currentColor }
.arc .sign { stroke: var(--card); stroke-width: 2; stroke-linecap: round; stroke-linejoin: round }
.stop { fill: var(--ball); stroke: var(--grass); stroke-width: 2 }
text { fill: var(--foreground); font-size: 14px; font-weight: 600; text-anchor: middle; dominant-baseline: central }
.left { text-anchor: end }
.right { text-anchor: start }
