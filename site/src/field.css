.field {
  min-width: 0;

  input {
    width: 100%;
    min-width: 0;
    font-variant-numeric: tabular-nums;
  }
}

.unit {
  color: var(--muted-foreground);
  font-weight: 400;
}
