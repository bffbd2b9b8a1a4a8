/* It grows to match the chart beside it, and no further for a ledger. */
.notebook {
  align-self: start;
  min-height: min(100%, 21.6rem);
  display: flex;
  flex-direction: column;
  justify-content: space-between;
  gap: 0.5rem;
  padding: 0.7rem 1.25rem;
}

header { display: flex; align-items: baseline; justify-content: space-between; gap: 0.5rem }
p { margin: 0 }

.score { font-size: 0.85rem; font-weight: 600; text-align: end }
.fits { color: var(--right) }
.clashes { color: var(--wrong) }

.clause { position: relative; padding-left: 0.65rem; border-left: 3px solid var(--rule) }
.clause.finished { border-color: var(--ours) }
.clause h3 { margin-right: 3rem }
.clause p { font-size: 0.9rem; line-height: 1.9rem }
.clause small { display: block; color: var(--wrong); line-height: 1.3 }

.clause .quoted { padding-block: 0.2rem; color: var(--theirs); line-height: 1.4 }

/* It floats, so that nothing moves under the pointer when a click elsewhere takes it away. */
.way-back {
  position: absolute;
  top: 100%;
  left: 0;
  z-index: 1;
  scroll-margin: 1rem;
  padding: 0.35rem 0.6rem;
  border-radius: 6px;
  background: var(--ink);
  color: var(--paper);
  font-size: 0.85rem;
  line-height: 1.3;
}

.spy {
  position: absolute;
  top: -0.15rem;
  right: 0;
  display: flex;
  align-items: center;
  gap: 0.25rem;
  color: var(--faded);
  font-size: 0.8rem;
}

.stolen { color: var(--theirs); font-weight: 700; rotate: -4deg }

select {
  display: inline-block;
  width: auto;
  max-width: 100%;
  min-height: 0;
  height: 1.65rem;
  padding: 0 1.15rem 0 0.35rem;
  border: 0;
  border-bottom: 1.5px solid var(--ours);
  border-radius: 4px 4px 0 0;
  background-color: color-mix(in srgb, var(--ours) 7.06%, transparent);
  background-position: right 10px center, right 5px center;
  background-size: 5px 5px;
  box-shadow: none;
  color: var(--ours);
  font-size: 0.88rem;
  line-height: 1.6rem;
  field-sizing: content;
}

select.unfilled { min-width: 2.7rem; border-bottom-style: dotted }

.forecast { color: var(--faded); font-size: 0.85rem }
.forecast b { color: var(--theirs) }
