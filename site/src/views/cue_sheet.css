header { align-items: center; overflow-wrap: anywhere }
.starts { display: grid; grid-template-columns: repeat(auto-fit, minmax(9rem, 1fr)); gap: 0.75rem }
.actions { display: flex; flex-wrap: wrap; gap: 0.3rem }
.start { transition: box-shadow 150ms }
.start.sounding { box-shadow: 0 0 0 2px var(--voice) }
.start strong, .start button { grid-area: 2 / 1 }
.start button { place-self: center end }

@media print {
  .cue-sheet { border: 0; print-color-adjust: exact }
  button { display: none }
}
