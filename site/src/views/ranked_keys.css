button { display: inline-flex; align-items: center; gap: 0.6rem; font-weight: 700; white-space: nowrap }
.rank { width: 1.5rem; border-radius: 50%; background: var(--muted); font-size: 0.75rem; line-height: 1.5rem; text-align: center }
[aria-current] .rank { background: var(--fits); color: var(--on-voice) }
