.app { max-width: 92rem; margin: 0 auto; padding: 0 clamp(0.6rem, 2vw, 1.5rem) 3rem }
main { display: grid; grid-template-columns: minmax(0, 1fr); gap: 1rem }
.picture, .results { display: grid; grid-template-columns: minmax(0, 1fr); align-content: start; gap: 1rem }

/* This width has to match one_column in views/pieces.stet, which guards against a second press in narrower windows. */
@media screen and (width >= 66rem) {
  main { grid-template: "inputs picture" auto "inputs results" 1fr / 21rem minmax(0, 1fr); column-gap: 1.25rem }
  .picture { grid-area: picture }
  .results { grid-area: results }
  .inputs { grid-area: inputs; position: sticky; top: 0.75rem; align-self: start; max-height: calc(100dvh - 1.5rem); overflow-y: auto }
}
