.notebook { margin: 0; padding: 0; list-style: none; outline: none }

li {
  display: grid;
  grid-template-columns: 3rem 1fr 4.9rem 2.7rem;
  gap: 0.1rem 0.4rem;
  align-items: center;
  margin: 0;
  padding: 0.25rem 0;
  border-top: 1px solid #bcd6ea;
}

.bar { display: flex; height: 0.7rem; overflow: hidden; border-radius: var(--hand-drawn); background: #f0dfba }
.excess { flex: auto }

.share { color: var(--faint-ink); text-align: end; white-space: nowrap }
.fair .share { color: #1f7030 }

.gate { border-radius: var(--hand-drawn); background: #8a4416; color: white; font-size: 0.75rem; text-align: center }
.gate.open { background: #a9e1ff; color: #123c73 }

.habit { display: grid; grid-column: 1 / -1; grid-template-columns: minmax(0, 1fr) auto; column-gap: 0.2rem; font-size: 0.8rem }
.habit button { height: 1.6rem; min-height: 0; padding: 0 0.3rem; font-size: 0.75rem }
.habit small { grid-column: 1 / -1; color: #b3261e }
.known { margin: 0; color: #1f7030; line-height: 1.6rem }

select {
  width: 100%;
  height: 1.6rem;
  min-height: 0;
  padding-block: 0;
  padding-inline-start: 0.25rem;
  border-style: dashed;
  background-color: transparent;
  color: var(--faint-ink);
  font-size: 0.72rem;
}

@media (pointer: coarse) {
  select, .habit button { height: 2.4rem; font-size: 1rem }
}
