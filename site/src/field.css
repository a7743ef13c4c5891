.field {
  min-width: 0;

  input {
    width: 100%;
    min-width: 0;
    font-variant-numeric: tabular-nums;
  }
}

.unit {
  color: var(--muted-foreground);
  font-weight: 400;
}

.problem {
  display: block;
  margin-top: 0.25rem;
  color: var(--bad);
  font-size: 0.8rem;
  line-height: 1.3;
}
