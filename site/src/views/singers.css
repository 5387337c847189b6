.roll { display: grid; gap: 0.25rem; padding-left: 0.7rem; border-left: 3px solid var(--voice); outline: none }
header { display: flex; align-items: baseline; gap: 0.5rem }
header button { align-self: center; margin-left: auto }
header .hint { white-space: nowrap }
h3 { color: var(--voice); font-size: 0.95rem; overflow-wrap: anywhere }

.singer { display: grid; grid-template-columns: auto minmax(0, 1fr) 3.4rem 3.4rem auto; align-items: center; gap: 0.3rem }
.singer [type="checkbox"] { margin: 0 0.2rem 0 0 }
.uncounted { grid-column: 2 / -1 }
.more { grid-area: 1 / 5 }
.away .name { color: var(--muted-foreground); text-decoration: line-through }
.sitting-out { --voice: var(--muted-foreground); border-left-style: dotted }
