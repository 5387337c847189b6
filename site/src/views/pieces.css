.service { display: grid; grid-template-columns: minmax(0, 1fr); gap: 0.6rem; outline: none }
.service > .panel { container-type: inline-size }

/* Where there's room, New piece stays in the top right corner, however many pieces there are. */
.service > header { display: flex; justify-content: space-between; gap: 0.3rem 1rem }
.service > header:has(h2) { flex-wrap: wrap }
.service > header > :first-child { align-self: center }
.actions { display: flex; flex: none; flex-wrap: wrap; align-items: start; gap: 0.3rem; max-width: 100% }
.summary { display: grid; grid-template-columns: minmax(0, 1fr); gap: 0.25rem }
.summary > :global(li) { gap: 0; padding: 0 0.25rem }
.summary > :global(li:has(.troubled)) { background: color-mix(in oklab, var(--misses) 10%, var(--card)) }
.summary > :global(li:has([aria-current])) { border-color: var(--foreground); box-shadow: 0 0 0 1px var(--foreground) }

.entry { display: flex; flex: 1; align-items: center; min-width: 0 }

/* Each column has room for what a pick puts there, so the keyboard below holds still under a drag. */
.open {
  display: grid;
  flex: 1;
  grid-template: "title warning" "key key" "fit fit" / minmax(0, 1fr) auto;
  align-items: center;
  gap: 0 0.6rem;
  min-width: 0;
  min-height: 2.1rem;
  padding: 0.3rem 0.4rem;
  font-size: 0.8125rem;
  text-align: left;
  white-space: normal;
  overflow-wrap: anywhere;
}

.open:hover .title { text-decoration: underline }
.title { grid-area: title; font-size: 0.9375rem }
.key { grid-area: key; color: var(--muted-foreground) }
.key b { color: var(--foreground) }
.fit { grid-area: fit; display: flex; align-items: center; gap: 0.3rem; color: var(--fits) }
.badge { grid-area: warning; justify-self: end }
.troubled .fit { color: var(--misses); font-weight: 700 }
.hard { grid-area: hard; display: flex; align-items: center; gap: 0.3rem; color: var(--hard); font-weight: 700 }
.open.may-be-hard { grid-template: "title warning" "key key" "fit fit" "hard hard" minmax(1lh, auto) / minmax(0, 1fr) auto }

@container (width >= 34rem) {
  .open { grid-template: "title title warning" "key fit fit" / 13rem minmax(0, 1fr) auto }
  .open.may-be-hard { grid-template: "title title warning" "key fit fit" "hard hard hard" minmax(1lh, auto) / 13rem minmax(0, 1fr) auto }
}

@container (width >= 50rem) {
  .open { grid-template: "title key fit warning" / minmax(0, 1fr) 12.5rem 13.5rem 5.25rem }
  .open.may-be-hard { grid-template: "title title warning" "key fit hard" / 13rem minmax(0, 1fr) 15rem }
}
