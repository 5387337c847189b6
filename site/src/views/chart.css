.chart { --gutter: 5rem; padding-left: var(--gutter); overflow: clip; overflow-clip-margin: 0.7rem; user-select: none }

.lanes { cursor: grab; touch-action: pan-y pinch-zoom }
.lanes.held { cursor: grabbing }
.lane { position: relative; padding-top: 2.2rem; border-top: 1px solid var(--border) }

.name {
  position: absolute;
  top: 0.55rem;
  right: 100%;
  width: var(--gutter);
  overflow: hidden;
  color: var(--voice);
  font-weight: 600;
  text-overflow: ellipsis;
  white-space: nowrap;
}

.reach {
  inset-block: 0;
  background: color-mix(in oklab, var(--voice) 16%, transparent);
  transition: left var(--slide), width var(--slide);
}

.voices { display: grid; gap: 4px; min-height: 0.8rem; padding: 3px 0 5px }
.voices > div { position: relative }
.voice { margin-top: -1px; border-top: 2px solid var(--voice); opacity: 0.65 }
.away .voice { border-top: 2px dotted var(--muted-foreground) }

.bar { top: 0.45rem; height: 1.6rem; transition: left var(--slide), width var(--slide) }
.fill { position: absolute; inset: 0; overflow: hidden; border-radius: 6px; background: var(--voice); box-shadow: 0 1px 3px #0004 }

.missed {
  inset-block: 0;
  background: repeating-linear-gradient(135deg, var(--misses) 0 4px, light-dark(#d9453b, #e8776c) 4px 8px);
}

.labels {
  position: absolute;
  inset: 0 auto 0 50%;
  display: flex;
  align-items: center;
  justify-content: space-between;
  gap: 0.4rem;
  min-width: 100%;
  padding: 0 0.35rem;
  font-size: 0.8125rem;
  white-space: nowrap;
  translate: -50%;
}

b { color: var(--on-voice) }
.margin { position: absolute; margin: 0 0.3rem; font-size: 0.75rem }
.terse span { display: none }
.below { right: 100% }
.above { left: 100% }
.beyond { color: var(--misses); font-weight: 700 }

/* A bar that's too short to hold its notes has them on either side. */
.bar { container-type: inline-size }

@container (width < 4.2rem) {
  .labels { gap: calc(100cqw + 0.4rem); padding: 0 }
  b { width: 2rem; color: var(--voice) }
  b:first-of-type { text-align: right }
}

.keyboard {
  position: relative;
  height: 4.6rem;
  overflow: hidden;
  border-top: 4px solid #7a2a2a;
  border-radius: 0 0 6px 6px;
  background: #fffdf7;
  box-shadow: 0 0 0 1px #8d867a, 0 2px 4px #0003;
}

.white, .black { position: absolute; top: 0; display: flex; flex-direction: column; align-items: center; justify-content: end }
.white { height: 100%; border-right: 1px solid #b9b1a3; background: linear-gradient(#f2ede2, #fffdf7 25%); color-scheme: light }
.white span { height: 0.95rem; color: #5d564b; font-size: 0.625rem }
.black { z-index: 1; height: 58%; padding-bottom: 5px; border-radius: 0 0 3px 3px; background: linear-gradient(#171512, #38332c); color-scheme: dark }
.keyboard > div { cursor: pointer }
.white:hover { background: #e9f3ee }
.black:hover { background: #4d6159 }
.keyboard:focus-visible .chosen { box-shadow: inset 0 0 0 3px #2fa183 }
.keyboard .sounding { background: #7fd6bc }
i { width: min(0.7rem, 85%); aspect-ratio: 1; border-radius: 50%; background: var(--voice) }

.remark { font-weight: 500; text-align: center; overflow-wrap: anywhere }

.legend { display: flex; flex-wrap: wrap; justify-content: center; gap: 0.2rem 1.1rem; margin: -0.35rem 0 0; padding: 0 }
.legend li { display: flex; align-items: center; gap: 0.35rem; margin: 0; white-space: nowrap }
.legend i { width: 0.6rem }
.swatch { width: 1.2rem; height: 0.7rem; border-radius: 3px }
.swatch.part { background: var(--voice) }
.swatch.voice { height: 0; border-radius: 0 }

@media (width < 40rem) {
  .chart { padding-left: 0 }
  .lane { margin-top: 1.3rem }
  .lane:first-child { margin-top: 0.9rem }
  .name { top: -1.2rem; left: 0; width: 100%; font-size: 0.8125rem }
  .keyboard { height: 3.4rem }
  .white span { z-index: 1; height: 0.75rem; font-size: 0.5rem }
}

/* A contrast theme drops backgrounds, so the shapes are drawn again in its colors, and told apart
   by their fill. The piano is already black on white. */
@media (forced-colors: active) {
  .reach, .fill, .missed, .swatch, .keyboard, i { forced-color-adjust: none }
  .reach { border-inline: 2px solid CanvasText; background: color-mix(in srgb, Highlight 35%, Canvas) }
  .fill, .swatch.part, .legend i { background: CanvasText }
  .fill { overflow: visible; box-shadow: none }
  .missed { inset-block: -4px; border: 1px solid CanvasText; background: repeating-linear-gradient(135deg, Canvas 0 3px, CanvasText 3px 5px) }
  .voice, .away .voice { border-top-color: CanvasText; opacity: 1 }
  .keyboard { border-top-color: CanvasText; outline-color: Highlight; box-shadow: 0 0 0 1px CanvasText }
  .white { border-right-color: black }
  .white span { color: black }
  .white i { background: black }
  .black i { background: white }

  @container (width >= 4.2rem) {
    b { forced-color-adjust: none; padding: 0 1px; background: CanvasText; color: Canvas; line-height: 1 }
  }
}
