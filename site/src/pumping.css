.pump {
  display: grid;
  grid-template-columns: repeat(auto-fill, minmax(max(9.25rem, 40%), 1fr));
  gap: 0.5rem 0.6rem;
  align-items: end;
  margin: 0;
  padding-top: 0.75rem;
  border-top: 1px solid var(--border);

  > * {
    align-self: end;
    margin: 0;
  }

  input, select, button {
    width: 100%;
    min-width: 0;
  }
}
