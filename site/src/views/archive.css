.archive { width: min(60rem, 100vw - 1rem); max-width: none; background: var(--parchment) }

header { display: flex; align-items: center; justify-content: space-between }

.papers { display: grid; grid-template-columns: repeat(2, minmax(0, 1fr)); gap: 0.8rem }
.papers > :global(.chronicle) { grid-column: 1 / -1 }

.summary { display: grid; align-content: space-between; gap: 0.7rem; padding: 0.9rem 1.25rem; text-align: center }

@media (max-width: 44rem) {
  .papers { grid-template-columns: minmax(0, 1fr) }
}
