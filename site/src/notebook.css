.notebook { margin: 0; padding: 0; list-style: none; outline: none }

li {
  display: grid;
  grid-template-columns: 3rem 1fr 4.9rem 2.7rem;
  gap: 0.1rem 0.4rem;
  align-items: center;
  margin: 0;
  padding: 0.25rem 0;
  border-top: 1px solid #bcd6ea;
}

.bar { height: 0.7rem; overflow: hidden; border-radius: var(--hand-drawn); background: #f0dfba }
.bar span { display: block; height: 100% }

.share { color: var(--faint-ink); text-align: end; white-space: nowrap }
.fair .share { color: #1f7030 }

.gate { border-radius: var(--hand-drawn); background: #8a4416; color: white; font-size: 0.75rem; text-align: center }
.gate.open { background: #a9e1ff; color: #123c73 }

.habit { grid-column: 1 / -1; font-size: 0.8rem }
.habit small { color: #b3261e }
.known { margin: 0; color: #1f7030; line-height: 1.6rem }

select {
  width: 100%;
  height: 1.6rem;
  min-height: 0;
  padding-block: 0;
  border-style: dashed;
  background-color: transparent;
  color: var(--faint-ink);
  font-size: inherit;
}

@media (pointer: coarse) {
  select { height: 2.4rem; font-size: 1rem }
}
