.chronicle { display: flex; flex-direction: column; gap: 0.5rem; padding: 0.7rem 1.1rem }

header, footer {
  display: flex;
  flex-wrap: wrap;
  align-items: center;
  justify-content: space-between;
  gap: 0.3rem 1.5rem;
}
header :global([role="tab"]) { min-height: 0; padding-block: 0.2rem }

.record { display: grid; grid-template-columns: minmax(0, 1fr); gap: 0.5rem; margin: 0; padding: 0 }

.key {
  display: flex;
  flex-wrap: wrap;
  gap: 0.2rem 1.1rem;
  margin: 0;
  padding: 0;
  color: var(--faded);
  font-size: 0.82rem;
}

.key li { display: flex; align-items: center; gap: 0.35rem; margin: 0 }
.seal, .ring { width: 0.9rem; height: 0.9rem; border-radius: 50% }
.seal { background: var(--pale-gold) }
.ring { border: 1.5px solid var(--theirs) }
