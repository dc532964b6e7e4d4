/* No size here depends on what's said, so nothing shifts under a finger. */
.ladle { display: flex; flex-wrap: wrap; align-items: center; gap: 0.4rem 0.6rem }
select { width: 7.25rem }
.measures { flex: 1 1 22rem; display: grid; grid-template-columns: repeat(4, minmax(0, 1fr)); gap: 0.3rem }
.measures button { flex-direction: column; gap: 0; padding: 0; font-size: 0.8rem; line-height: 1.15; touch-action: manipulation }
small { font-size: 0.7rem; font-weight: 400; line-height: 1.15 }

.tuner { flex: 100 1 5rem; min-width: 0; --needle: var(--gold); color: var(--muted-foreground); text-align: center }
.off { --needle: var(--ember); color: var(--ember) }
output { display: block; font-size: 0.78rem; line-height: 1.2; white-space: nowrap }

.scale {
  position: relative;
  height: 1rem;
  background:
    linear-gradient(var(--gold) 0 0) center / 1px 100% no-repeat,
    linear-gradient(var(--muted-foreground) 0 0) center / 100% 1px no-repeat;
}

.pointer { position: absolute; top: 50%; width: 9px; height: 9px; background: var(--needle); translate: -50% -50%; rotate: 45deg; transition: left 0.15s }

.rescue { width: 6.25rem; margin: 0; padding-inline: 0; font-size: 0.85rem; line-height: 1.1; text-align: center }
button.rescue:enabled { color: var(--gold); box-shadow: inset 0 0 0 1px var(--gold) }
p.rescue { color: var(--ember) }
