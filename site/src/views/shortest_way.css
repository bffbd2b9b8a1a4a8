.shortest { width: min(58rem, 100vw - 1rem); max-width: none; text-align: start }
.shortest :global(.chronicle) { border: 2px dashed var(--faded); box-shadow: none }

p { margin: 0.3rem 0 0.8rem }
b { color: var(--theirs) }
