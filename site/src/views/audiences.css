p { margin: 0 }

.petition { display: flex; align-items: center; gap: 0.7rem }
.petition p { color: var(--faded); font-size: 0.8rem; line-height: 1.2 }

button {
  flex: none;
  min-height: 0;
  height: 1.9rem;
  padding: 0 0.7rem;
  border: 1.5px solid var(--ours);
  background: none;
  color: var(--ours);
  font-size: 0.85rem;
  font-weight: 600;
}

button:hover:enabled { background: var(--ours-hover) }

.audiences { grid-column: 1 / -1; padding: 0.7rem 1.1rem 0.2rem }

ol { margin: 0.4rem 0 0; padding: 0; list-style: none }

li {
  display: flex;
  flex-wrap: wrap;
  align-items: baseline;
  gap: 0.4rem 1.2rem;
  margin: 0;
  padding: 0.6rem 0;
  border-top: 1px solid var(--rule);
}

h3 { flex: 0 0 4.5rem }
.presented { flex: 1 1 20rem; color: var(--ours); font-size: 0.9rem }

.reply {
  flex: 1 1 20rem;
  padding-left: 0.65rem;
  border-left: 3px solid var(--theirs);
  outline: none;
  scroll-margin: 1.5rem;
}

.confirmed .reply { border-color: var(--gold) }
.manner { font-family: var(--font-heading); font-size: 1.05rem; font-style: italic }
.ruling { font-weight: 600 }
.explanation { margin-top: 0.2rem; font-size: 0.9rem }
.reply button { margin-top: 0.4rem; border-style: dashed }
.confirmed .ruling { color: var(--right) }
