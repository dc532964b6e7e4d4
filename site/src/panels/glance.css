.glance { display: none; grid-template-columns: minmax(0, 1fr) auto; align-items: center }

/* Neither line wraps, so nothing shifts when their words change. */
p { margin: 0; font-size: 0.9rem; overflow: hidden; text-overflow: ellipsis; white-space: nowrap }

@media (max-width: 60rem) {
  .glance { display: grid }
}
