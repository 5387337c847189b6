input { min-width: 0; padding-inline: 0.2rem; text-align: center }
.mistake { grid-column: 1 / -1 }
