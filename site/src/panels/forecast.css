.forecast { --gap: 0.5rem }
.needles { display: grid; grid-template-columns: repeat(12, minmax(0, 1fr)); margin: 0; padding: 0; list-style: none; font-size: 0.7rem }
li { display: grid; justify-items: center; margin: 0; color: var(--muted-foreground) }
.stray { color: var(--ember) }
.name { height: 3rem; writing-mode: vertical-rl; rotate: 180deg }

.gauge {
  position: relative;
  width: 100%;
  height: 3.2rem;
  margin: 0.25rem 0;
  background:
    linear-gradient(var(--gold) 0 0) center / 100% 1px no-repeat,
    linear-gradient(var(--border) 0 0) center / 1px 100% no-repeat;
}

.mark { position: absolute; left: 50%; width: 9px; height: 9px; background: var(--gold); translate: -50% -50%; rotate: 45deg; transition: top 0.15s }
.stray .mark { background: var(--ember) }
