.planner {
  display: flex;
  flex: 1 1 20rem;
  flex-wrap: wrap;
  align-items: center;
  gap: 0.3rem;
  font-size: 0.85rem;
}

button {
  min-height: 0;
  height: 1.75rem;
  padding: 0 0.6rem;
  border: 1px dashed var(--side);
  background: none;
  color: var(--side);
  font-size: 0.85rem;
}

button:hover:enabled { background: var(--ours-hover) }

.note { margin-left: 0.2rem; color: var(--faded) }
.note b { color: var(--right) }
