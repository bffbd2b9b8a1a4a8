.ledger {
  --card: var(--paper);
  --background: var(--paper);
  display: grid;
  grid-template-columns: minmax(0, 1fr);
  gap: 0.3rem;
  font-size: 0.85rem;
}

/* Each column takes the room that its words need, so that they're whole in any font. */
.ledger :global(table) { table-layout: auto; min-width: 0 }
.ledger :global(:is(th, td)) { height: auto; padding: 0.15rem 0.4rem; white-space: nowrap }
.ledger :global(th span) { white-space: normal }
