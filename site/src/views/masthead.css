header { display: flex; align-items: center; gap: 0.2rem; padding: 0.85rem 0 }
h1 { flex: 1; padding-left: 0.4rem; font-size: clamp(1.05rem, 4vw, 1.4rem); line-height: 1.1 }
.welcome { padding: 0.55rem 0.9rem; border-radius: 10px; background: color-mix(in oklab, var(--fits) 11%, transparent) }
.hint { padding: 0.4rem 0.6rem }
