svg { width: 100%; max-width: 17rem; margin: 0.4rem 0 0.5rem }
.wood { fill: #5b3a24 }
.fret { stroke: #bdb5a6; stroke-width: 1.5 }
.nut { stroke: #d9ccae; stroke-width: 4 }
.inlay { fill: #fff4 }
.string { stroke: #e8dfcc }
.capo { fill: #2fa183; stroke: #0f3d31 }
.finger { fill: #fffdf7; stroke: #171512 }
.silent { stroke: var(--muted-foreground); stroke-width: 1.2 }
