button { display: inline-flex; align-items: center; gap: 0.6rem; font-weight: 700; white-space: nowrap }
.rank { width: 1.5rem; border-radius: 50%; background: var(--muted); font-size: 0.75rem; line-height: 1.5rem; text-align: center }
[aria-current] .rank { background: var(--fits); color: var(--on-voice) }
b { float: right; margin-left: 0.6rem }
b + span { display: flow-root }
.ranked :global(th) { background: var(--card) }
.ranked :global(tr:not(:hover, :has([aria-current]))) { --row-background: var(--card) }

/* Names wrap, so that they can't push the players' columns out of sight. */
.ranked :global(td:is(:nth-child(3), :nth-child(4))) { white-space: normal; overflow-wrap: anywhere }

/* A phone has no room for the later columns, which are also shown for the key that's picked. */
@media (width < 40rem) {
  .ranked :global(tr > :nth-child(n + 4)) { display: none }
}
