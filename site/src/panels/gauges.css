.gauges { color: var(--ember); transition: color 1.5s }
.pure { color: var(--gold) }
.mood { font: italic 1.35rem var(--font-heading) }
svg { display: block; width: 100%; height: 1.6rem; margin-top: 0.3rem; fill: currentColor; opacity: 0.8 }
