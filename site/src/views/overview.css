.overview { --row: 1.3rem; gap: 0.6rem }
.scroller { position: relative; display: flex; overflow-x: auto; padding: 2px 2px 2px 0 }

.names {
  position: sticky;
  left: 0;
  z-index: 1;
  display: grid;
  flex: 0 0 5rem;
  gap: 2px;
  align-content: start;
  padding-top: calc(var(--row) + 4px);
  background: var(--card);
}

.names span { overflow: hidden; color: var(--voice); font-weight: 600; line-height: var(--row); text-overflow: ellipsis; white-space: nowrap }

.shift {
  display: grid;
  grid-template-columns: 100%;
  flex: 1 0 1.85rem;
  align-content: start;
  gap: 2px;
  padding: 2px;
  border-radius: 7px;
  color: var(--muted-foreground);
  font-size: 0.8125rem;
  line-height: var(--row);
  text-align: center;
}

.shift:hover { background: var(--muted) }
.shift[aria-pressed="true"] { box-shadow: 0 0 0 2px var(--foreground); color: var(--foreground) }
.shift b { border-radius: 5px; font-weight: 500 }
.comfortable b { background: var(--fits); color: var(--on-voice); font-weight: 700 }
.shift small { font-size: 0.6875rem }
.hard { color: var(--hard); font-size: 0.625rem; font-weight: 700; line-height: 1.2 }

.room { border-radius: 4px; color: color-mix(in oklab, var(--misses) 60%, transparent) }
.room.fits { background: color-mix(in oklab, var(--voice) 13%, transparent); color: var(--foreground) }
.room.ample { background: color-mix(in oklab, var(--voice) 34%, transparent) }

@media (forced-colors: active) {
  .shift[aria-pressed="true"] { box-shadow: none }
  .comfortable b { box-shadow: inset 0 0 0 2px }
}
