.field {
  min-width: 0;

  input {
    width: 100%;
    min-width: 0;
    font-variant-numeric: tabular-nums;

    /* Its figure still counts, so it mustn't look like a placeholder. */
    &:disabled {
      color: var(--muted-foreground);
      opacity: 1;
    }
  }
}

.unit {
  color: var(--muted-foreground);
  font-weight: 400;
}
