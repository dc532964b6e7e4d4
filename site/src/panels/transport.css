.transport { display: flex; flex-wrap: wrap; align-items: center; gap: 0.5rem 0.6rem }
.play { min-width: 6rem }
.clock { min-width: 3.7rem; font: 1.5rem var(--font-heading); text-align: center }
input { flex: 1 1 10rem; width: auto }
