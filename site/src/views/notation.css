svg { width: 100%; max-width: 11.5rem; fill: none; stroke: currentColor; stroke-width: 0.9 }
.lines { opacity: 0.55; stroke-width: 0.7 }
.clef { stroke-linecap: round; stroke-linejoin: round }
.heavy { stroke-width: 2 }
.solid { fill: currentColor; stroke: none }
.note { color: var(--voice) }
text { font: italic 700 9px serif }
