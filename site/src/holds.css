.items {
  margin: 0;
  padding: 0;
  outline: none;
  list-style: none;

  li {
    display: grid;
    gap: 0.5rem;
    margin: 0;
  }

  li + li {
    margin-top: 0.6rem;
    padding-top: 0.6rem;
    border-top: 1px solid var(--border);
  }

  select {
    width: 100%;
  }
}

.heading {
  display: grid;
  grid-template-columns: minmax(0, 1fr) auto;
  gap: 0.4rem;

  input {
    font-weight: 600;
  }
}

.gauge {
  display: grid;
  grid-template-columns: minmax(0, 1fr) auto auto;
  gap: 0 0.5rem;
  align-items: center;
  font-size: 0.875rem;

  b {
    overflow-wrap: anywhere;
  }

  span {
    color: var(--muted-foreground);
    font-variant-numeric: tabular-nums;
  }

  :global(input) {
    grid-column: 1 / -1;
    width: 100%;
  }
}

.fields.weighed {
  grid-template-columns: 1.35fr 1fr 1fr;
}

@media (width < 26rem) {
  .fields.weighed {
    grid-template-columns: 1fr 1fr;

    > :global(:first-child) {
      grid-column: 1 / -1;
    }
  }
}
