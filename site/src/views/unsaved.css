.unsaved {
  position: fixed;
  inset: auto 0 0;
  display: flex;
  align-items: center;
  justify-content: center;
  gap: 0.6rem;
  width: auto;
  max-width: none;
  min-height: var(--warning-height);
  margin: 0;
  padding: 0.25rem 1rem;
  border: 0;
  border-radius: 0;
  background: var(--wrong);
  color: white;
  font-size: 0.9rem;
  font-weight: 600;
  line-height: 1.3;
  text-align: start;
}
