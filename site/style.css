@import "stet/look";

@palette { color: #1f6f5c; gray: warm }

:root {
  --font-heading: "Iowan Old Style", "Palatino Linotype", Palatino, Georgia, "Liberation Serif", serif;
  --paper: light-dark(#f5f0e6, #171512);
  --fits: light-dark(#17624f, #7fd6bc);
  --misses: light-dark(#b3261e, #ff9a90);
  --hard: light-dark(#8a4b00, #f0bd5e);
  --on-voice: light-dark(#fff, #171512);
  --slide: 320ms cubic-bezier(0.3, 0.9, 0.3, 1);
}

@media (prefers-reduced-motion: reduce) {
  :root { --slide: 0s }
}

html, body { background: var(--paper) }
h1, h2, h3, p { margin: 0 }
h2 { font-family: var(--font-heading); font-size: 1.35rem }

/* A part has the same color everywhere. None is red, which is kept for notes that are out of reach. */
.voice-0 { --voice: light-dark(#9a6206, #f0bd5e) }
.voice-1 { --voice: light-dark(#0d7a78, #6fd0c8) }
.voice-2 { --voice: light-dark(#2f62b8, #8fb7f5) }
.voice-3 { --voice: light-dark(#7549ab, #c3a4ef) }
.voice-4 { --voice: light-dark(#5a7417, #b3cf6b) }
.voice-5 { --voice: light-dark(#566273, #b1bccb) }

.panel {
  display: grid;
  grid-template-columns: minmax(0, 1fr);
  gap: 1rem;
  align-content: start;
  padding: clamp(0.75rem, 2vw, 1.25rem);
  border: 1px solid var(--border);
  border-radius: 14px;
  background: var(--card);
}

.panel > header { display: flex; flex-wrap: wrap; align-items: baseline; justify-content: space-between; gap: 0.3rem 1rem }
.hint { color: var(--muted-foreground); font-size: 0.8125rem }
.mistake { color: var(--misses); font-size: 0.8125rem; overflow-wrap: anywhere }

/* One card of the cue sheet, for a part or a player. */
.cue {
  display: grid;
  grid-template-columns: minmax(0, 1fr);
  align-content: start;
  padding: 0.75rem 0.9rem;
  border-radius: 10px;
  background: color-mix(in oklab, var(--voice, #a08a5c) 10%, transparent);
  overflow-wrap: anywhere;
  break-inside: avoid;
}

.cue h3 { color: var(--voice, var(--muted-foreground)); font-size: 0.875rem }
.cue strong { font: 700 1.9rem/1.25 var(--font-heading) }

/* A contrast theme highlights the row or column that's chosen, but would leave our colors on top of that. */
@media (forced-colors: active) {
  button.plain { forced-color-adjust: none; border-color: ButtonText; outline-color: CanvasText; background: ButtonFace !important; color: ButtonText !important }
  button.plain:is([aria-pressed="true"], [aria-current]) { background: Highlight !important; color: HighlightText !important }
  button.plain * { background: none !important; color: inherit !important }
}

/* Only the cue sheet or the service sheet goes on the music stand. */
@media print {
  :root { --paper: white }
  .app > header, .app .picture, .app .inputs, .app .ranked { display: none }
  .app:has(.service-sheet) > main { display: none }
}
