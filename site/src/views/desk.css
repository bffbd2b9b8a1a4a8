.desk {
  display: flex;
  flex-direction: column;
  justify-content: space-between;
  gap: 0.7rem;
  padding: 1rem 1.25rem 0.75rem;
}

.goals {
  display: grid;
  gap: 0.4rem;
  margin: 0;
  padding: 0.6rem 0;
  border-block: 1px solid var(--rule);
  counter-reset: goal;
}

.goals li {
  display: flex;
  align-items: center;
  gap: 0.55rem;
  margin: 0;
  font-weight: 600;
}

.goals li::before {
  counter-increment: goal;
  content: counter(goal);
  flex: none;
  width: 1.4rem;
  border-radius: 50%;
  background: var(--ink);
  color: var(--paper);
  font-size: 0.8rem;
  line-height: 1.4rem;
  text-align: center;
}

.goals li > :first-child { flex: 1 }
.goals .waiting { color: var(--faded); font-weight: 400 }
.goals .waiting::before { background: var(--faded) }
.goals .done { color: var(--right) }
.goals .done::before { content: "✓"; background: var(--right) }

.heights { white-space: nowrap; font-weight: 400 }
.heights b { color: var(--side) }

.seals { display: flex; gap: 0.25rem }

.seal {
  width: 1.2rem;
  height: 1.2rem;
  border: 1.5px dashed var(--faded);
  border-radius: 50%;
}

.seal.earned {
  border: 3px double #fff3c4;
  background: var(--gold);
  box-shadow: 0 0 0 1.5px #b07f14;
  animation: stamp 0.35s ease-out;
}

.choices {
  display: grid;
  grid-template-columns: repeat(3, 1fr);
  gap: 0.5rem;
  margin: 0;
  padding: 0;
  border: 0;
}

.choices legend { margin-bottom: 0.35rem; padding: 0; font-size: 0.95rem; font-weight: 400 }

.choices small { color: var(--faded) }

.choices button {
  position: relative;
  min-height: 2.75rem;
  border: 1.5px solid var(--side);
  background: transparent;
  color: var(--side);
  font-size: 1rem;
  font-weight: 600;
  transition: background 0.15s, color 0.15s;
}

.choices button:hover { background: color-mix(in srgb, var(--side) 10%, transparent) }
.choices.ours:not(.ready) button { border-style: dashed; opacity: 0.7 }

.choices.ready button,
.choices button[aria-pressed="true"] { background: var(--side); color: white }

.choices.ready button:hover { filter: brightness(1.15) }

.planned {
  position: absolute;
  right: 0.3rem;
  bottom: -0.5rem;
  padding: 0 0.4rem;
  border-radius: 1rem;
  background: var(--pale-gold);
  color: var(--ink);
  font-size: 0.7rem;
  line-height: 1rem;
}

.reminded { animation: shake 0.35s }

.outcome { min-height: 1.5rem; margin: 0; font-size: 0.95rem; font-weight: 600 }
.right { color: var(--right) }
.wrong { color: var(--wrong) }

@keyframes stamp { from { scale: 2.2; opacity: 0 } }
@keyframes shake { 25% { translate: -5px } 75% { translate: 5px } }
