/* It hangs from the top, so that the chooser stays under the pointer from one treaty to the next. */
.archive { width: min(60rem, 100vw - 1rem); max-width: none; margin-top: 1rem; background: var(--parchment) }

.chooser { display: flex; gap: 0.4rem; max-width: 27rem; margin: 1rem auto 0.8rem }
.chooser button { flex: none; padding-inline: 0.6rem; border: 1px solid var(--rule); background: var(--paper) }
.chooser select { flex: 1; min-width: 0; font-weight: 600 }

.papers { display: grid; grid-template-columns: repeat(2, minmax(0, 1fr)); gap: 0.8rem }
.papers > :global(.chronicle) { grid-column: 1 / -1 }

.summary { display: grid; align-content: space-between; gap: 0.7rem; padding: 0.9rem 1.25rem; text-align: center }
.summary hgroup p { margin: 0; color: var(--faded); font-size: 0.85rem }

@media (max-width: 44rem) {
  .papers { grid-template-columns: minmax(0, 1fr) }
}
