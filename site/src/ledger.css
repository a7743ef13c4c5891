.ledger {
  display: grid;
  grid-template-columns: minmax(0, 1fr);
  gap: 0.75rem;

  > hgroup {
    margin-bottom: 0;
  }

  :global(td) {
    height: auto;
    padding-block: 0.4rem;
  }

  :global(tbody tr:last-of-type) {
    font-weight: 700;
  }
}

.segmented {
  justify-self: start;
  max-width: 100%;
  overflow-x: auto;
}

.formula {
  margin: 0;
  font-variant-numeric: tabular-nums;
}

.sheet {
  display: grid;
  grid-template-columns: minmax(0, 1fr);
  gap: 0.6rem;
  padding: 0.5rem 1.25rem 1.1rem;
  --background: var(--card);
}
