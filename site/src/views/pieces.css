.service { gap: 0.6rem; outline: none; container-type: inline-size }
.service > header { display: flex; align-items: center; justify-content: space-between; gap: 0.3rem 1rem }
.actions { display: flex; flex: none; flex-wrap: wrap; gap: 0.3rem; max-width: 100% }
.summary { display: grid; grid-template-columns: minmax(0, 1fr); gap: 0.25rem; margin: 0; padding: 0; list-style: none }

.entry { display: flex; flex: 1; align-items: center; min-width: 0 }

/* Each column has room for what a pick puts there, so the keyboard below holds still under a drag. */
.open {
  display: grid;
  flex: 1;
  grid-template: "title warning" "key key" "fit fit" / minmax(0, 1fr) auto;
  align-items: center;
  gap: 0 0.6rem;
  min-width: 0;
  padding: 0.35rem 0.5rem;
  border: 2px solid transparent;
  border-radius: 8px;
  font-size: 0.8125rem;
  text-align: left;
  white-space: normal;
  overflow-wrap: anywhere;
}

.open:hover { background: var(--muted) }
.open[aria-current] { border-color: var(--foreground) }
.title { grid-area: title; font-size: 0.9375rem }
.key { grid-area: key; color: var(--muted-foreground) }
.key b { color: var(--foreground) }
.fit { grid-area: fit; display: flex; align-items: center; gap: 0.3rem; color: var(--fits) }
.badge { grid-area: warning; justify-self: end }
.troubled .open { background: color-mix(in oklab, var(--misses) 10%, transparent) }
.troubled .fit { color: var(--misses); font-weight: 700 }

@container (width >= 38rem) {
  .open { grid-template: "title title warning" "key fit fit" / 18rem minmax(0, 1fr) auto }
}

@container (width >= 52rem) {
  .open { grid-template: "title key fit warning" / minmax(0, 1fr) 16rem 14rem 5.25rem }
}
