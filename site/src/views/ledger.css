.ledger {
  --card: var(--paper);
  --background: var(--paper);
  display: grid;
  grid-template-columns: minmax(0, 1fr);
  gap: 0.3rem;
  font-size: 0.85rem;
}

/* Each column takes the room that its words need, and a heading wraps when that's short. */
.ledger :global(table) { table-layout: auto; min-width: 0 }
.ledger :global(:is(th, td)) { height: auto; padding: 0.15rem 0.4rem; white-space: nowrap }
.ledger :global(th button) { height: auto; gap: 1px; line-height: 1.2; text-align: start }
.ledger :global(th span) { white-space: normal }

/* Its height is fixed, so that erasing a day doesn't scroll the eraser from under the pointer. */
.pencilled {
  height: 5.5lh;
  margin: 0;
  padding: 0 0.6rem;
  overflow-y: auto;
  border-left: 2px dashed var(--ours);
  color: var(--faded);
  font-size: 0.85rem;
  font-style: italic;
  list-style: none;
}

.pencilled li { margin: 0 }
