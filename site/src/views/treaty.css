.treaty {
  display: flex;
  flex-direction: column;
  justify-content: space-between;
  gap: 0.6rem;
  padding: 1.1rem 1.5rem 1.3rem;
  outline: 3px double var(--gold);
  outline-offset: -8px;
  animation: unroll 0.7s;
}

.treaty > h2 { font-size: 1.7rem; text-align: center }
.flags { height: 4rem; overflow: visible }

.onward { display: flex; flex-wrap: wrap; gap: 0.5rem }
.onward > :global(button) { flex: auto }

.terms { display: flex; flex-wrap: wrap; justify-content: center; gap: 0.4rem 1rem; margin: 0; text-align: center }
.terms div { display: flex; flex-direction: column-reverse; min-width: 30%; white-space: nowrap }
dt { color: var(--faded); font-size: 0.8rem }
dd { margin: 0; font-family: var(--font-heading); font-size: 1.45rem; font-weight: 700; line-height: 1.15 }

.honor { margin: 0; font-family: var(--font-heading); font-style: italic; text-align: center }

.declassified { display: flex; flex-direction: column; gap: 0.7rem; padding: 0.9rem 1.25rem }
.declassified header { display: flex; align-items: center; justify-content: space-between }
.declassified p { margin: 0.2rem 0 0; font-family: var(--font-heading); font-size: 1.12rem }

.likeness { color: var(--faded); font-size: 0.85rem; line-height: 1.3 }
.same { color: var(--right) }
.different { color: var(--wrong) }
.stolen { color: var(--theirs) }

.stamp {
  padding: 0.05rem 0.5rem;
  border: 2px solid;
  border-radius: 4px;
  color: var(--theirs);
  font-size: 0.8rem;
  font-weight: 700;
  letter-spacing: 0.1em;
  text-transform: uppercase;
  rotate: -5deg;
}

.tempers { display: grid; gap: 0.5rem }

.tempers button {
  display: grid;
  justify-content: start;
  gap: 0.1rem;
  height: auto;
  padding: 0.65rem 0.9rem;
  border: 1.5px solid var(--rule);
  background: white;
  font-weight: 400;
  text-align: start;
  white-space: normal;
}

.tempers button:hover { border-color: var(--ours) }

@keyframes unroll { from { opacity: 0; scale: 0.96 } }
