header { --gap: 0; flex-wrap: nowrap }
header h2 { flex: 1 }

.chain { margin: 0.6rem 0 0 0.4rem; padding: 0; list-style: none }
.chain > li { position: relative; margin: 0; padding: 0 0 0.8rem 1.1rem; border-left: 2px solid var(--tint) }
.chain > li:last-child { padding-bottom: 0; border-color: transparent }

.chain > li::before {
  content: "";
  position: absolute;
  inset: 0 auto auto -7px;
  width: 12px;
  height: 17px;
  background: var(--tint);
  clip-path: polygon(50% 0, 100% 50%, 50% 100%, 0 50%);
}

.shares { margin: 0; padding: 0; list-style: none }
.shares li { display: grid; grid-template-columns: 1fr 3.8rem 4.2rem; margin-top: 0.4rem }
.shares span + span { text-align: right }
.bar { grid-column: 1 / -1; height: 5px; border-radius: 3px; background: var(--tint) }
