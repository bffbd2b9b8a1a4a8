.ledger {
  --card: var(--paper);
  --background: var(--paper);
  display: grid;
  grid-template-columns: minmax(0, 1fr);
  gap: 0.3rem;
  font-size: 0.85rem;
}

.ledger :global(:is(th, td)) { height: auto; padding: 0.15rem 0.5rem; white-space: nowrap }
