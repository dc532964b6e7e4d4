.accounts { grid-column: 1 / -1; min-width: 0; margin-top: 0.75rem; padding-top: 1.25rem; border-top: 1px solid var(--border) }
.sums { display: grid; grid-template-columns: repeat(auto-fit, minmax(min(100%, max(20rem, 40%)), 1fr)); gap: 0.9rem 1.5rem; margin: 1rem 0 }
.sums p { font: 1.15rem var(--font-heading) }
.lines :global(td) { height: auto; padding-block: 0.35rem; white-space: nowrap }
