.gauges { color: var(--ember); transition: color 1.5s }
.pure { color: var(--gold) }
.mood { font: italic 1.35rem var(--font-heading) }
svg { display: block; width: 100%; height: 1.6rem; margin-top: 0.3rem; fill: currentColor; opacity: 0.8 }

/* The longest reading folds beside the mood, so the tabs don't jump as noon nears. */
@media (max-width: 26rem) {
  .row { flex-wrap: nowrap }
  .mood { white-space: nowrap }
  .wobble { font-size: 0.8rem; line-height: 0.9; text-align: right }
}
