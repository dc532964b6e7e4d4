.pour-list { --gap: 0.5rem; margin-top: 1rem; padding-top: 0.8rem; border-top: 1px solid var(--border) }
.pours :global(:is(td, th)) { height: auto; padding: 0.2rem 0.4rem; white-space: nowrap }
.pours :global(th:first-child) { width: 3rem }

/* On the narrowest phones, an amount wraps to leave room for its button. */
@media (max-width: 22rem) {
  .pours :global(td) { white-space: normal }
}
