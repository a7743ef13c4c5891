.hanging dd { color: var(--load) }
.slosh dd { color: var(--liquid) }

dl {
  display: grid;
  gap: 0.4rem;
  margin: 0;
  font-size: 0.9rem;

  > div {
    display: grid;
    grid-template-columns: minmax(0, 1fr) auto;
    gap: 0.2rem 0.75rem;
    padding-top: 0.4rem;
    border-top: 1px solid var(--border);
  }

  dt {
    color: inherit;
    overflow-wrap: anywhere;
  }

  dd {
    margin: 0;
    font-variant-numeric: tabular-nums;
    font-weight: 700;
  }

  small {
    display: block;
    color: var(--muted-foreground);
  }
}

.bar {
  grid-column: 1 / -1;
  padding-bottom: 0.25rem;

  span {
    display: block;
    height: 1.1rem;
    border-radius: 3px;
  }

  .solid { background: var(--muted-foreground) }
  .load { background: var(--load) }
  .liquid { background: var(--liquid) }
  .left { background: var(--good) }
  .lost { background: var(--bad) }
}
