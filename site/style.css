@import "stet/look";

@palette { color: #e9b949; gray: warm }

:root {
  --font-heading: "Iowan Old Style", "Palatino Linotype", Palatino, Georgia, "Liberation Serif", serif;
  --lead: #17120f;
  --gold: #f2c65a;
  --water: #58b7e8;
  --ember: #ff8a5c;
}

main {
  display: grid;
  /* The stage is as wide as it can be with the room and its score both in view. */
  grid-template-columns: minmax(0, max(46rem, (100vh - 24.5rem) * 1.5625)) 25rem;
  justify-content: center;
  align-content: start;
  gap: 0.75rem 1.75rem;
  padding: 0.9rem clamp(0.6rem, 2vw, 1.75rem) 3rem;
  font-variant-numeric: tabular-nums;
}

main > header {
  display: flex;
  flex-wrap: wrap;
  align-items: baseline;
  gap: 0 1.25rem;
  grid-column: 1 / -1;
}

main > header > button { margin-inline-start: auto }

h1 { color: var(--gold); font-size: 1.9rem; font-weight: 500 }
h2 { font: 500 1.4rem var(--font-heading); letter-spacing: 0 }
h3 { margin-bottom: 0.15rem; color: var(--muted-foreground); font: 600 0.72rem/1.1rem var(--font-sans); letter-spacing: 0.07em; text-transform: uppercase }

.stage { display: grid; gap: 0.6rem; align-content: start; min-width: 0 }
aside { display: grid; gap: 0.75rem; align-content: start; grid-template-columns: minmax(0, 1fr) }

@media (max-width: 60rem) {
  main { grid-template-columns: minmax(0, 1fr) }
  main > header { column-gap: 0.5rem }
  main > header > p { order: 1; flex-basis: 100% }
}

/* Each source of warmth has a colour, which follows it into the notes that it causes. */
.tint-lemon { --tint: #ffe552 }
.tint-amber { --tint: #ffb627 }
.tint-flame { --tint: #ff7a29 }
.tint-ruby { --tint: #f2304a }
.tint-pink { --tint: #ff7ab8 }
.tint-violet { --tint: #b45cf0 }
.tint-indigo { --tint: #7567f5 }
.tint-cobalt { --tint: #3578f6 }
.tint-azure { --tint: #5cc8ff }
.tint-teal { --tint: #1fcfbf }
.tint-emerald { --tint: #24bf5e }
.tint-lime { --tint: #aee23f }
.tint-pearl { --tint: #fff6dc }
.tint-hot-air { --tint: #a8846c }
.tint-draught { --tint: #a9bfc4 }
