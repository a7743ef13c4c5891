/* Its weight keeps its commas, and so needs a wider field than the others. */
.pump {
  --least-width: 9.25rem;
  align-items: end;
  margin: 0;
  padding-top: 0.75rem;
  border-top: 1px solid var(--border);

  > * {
    align-self: end;
    margin: 0;
  }

  input, select, button {
    width: 100%;
    min-width: 0;
  }
}
