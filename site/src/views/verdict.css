.verdict { display: grid; gap: 0.2rem; overflow-wrap: anywhere }
.piece { color: var(--muted-foreground); font-weight: 600 }
h2 { color: var(--fits); font-size: clamp(2rem, 4vw, 2.75rem); line-height: 1.1 }
.stuck h2 { color: var(--misses) }
.reason { font-size: 1rem }
.verdict :global(.alert) { margin-top: 0.3rem }
