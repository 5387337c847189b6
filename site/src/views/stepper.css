.stepper { display: flex; flex-wrap: wrap; align-items: center; gap: 0.6rem 1rem }
.dial { display: flex; align-items: center; flex: 0 1 21rem }
.showing { flex: 1; text-align: center }
h2 { font-size: 1.6rem; line-height: 1.15 }
.badge { padding: 0.25rem 0.6rem; font-size: 0.875rem }
.jumps { display: flex; gap: 0.4rem; margin-left: auto }
.jumps [aria-pressed="true"] { background: var(--fits); color: var(--on-voice) }

@media (width < 40rem) {
  .dial { flex-basis: 100% }
}
