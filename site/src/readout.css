.readout {
  padding: 1rem 1.25rem;

  p {
    margin: 0;
  }
}

.angle {
  strong {
    display: block;
    font-family: var(--font-heading);
    font-size: clamp(2.2rem, 7cqi, 4rem);
    font-variant-numeric: tabular-nums;
    line-height: 1;
  }

  span {
    font-size: 1.05rem;
  }
}

.readout .verdict {
  width: fit-content;
  margin-top: 0.5rem;
  padding: 0.2rem 0.7rem;
  border-radius: 1rem;
  background: var(--card);
  font-size: 0.875rem;
  font-weight: 600;

  &.good { color: var(--good) }
  &.poor { color: var(--poor) }
  &.bad { background: #b3201b; color: white }
}

.peril {
  padding: 0.75rem 1rem;
  border-radius: 10px;
  background: #b3201b;
  color: white;
  font-size: 0.875rem;

  h2 {
    display: flex;
    gap: 0.5rem;
    align-items: center;
    margin: 0 0 0.25rem;
    color: inherit;
    font-size: 1.4rem;
  }
}

.figures {
  display: grid;
  grid-template-columns: repeat(auto-fit, minmax(8.5rem, 1fr));
  gap: 0.5rem 1rem;
  margin-block: 0;
  padding: 0.65rem 1.25rem;
  border-top: 1px solid var(--border);

  dt {
    color: var(--muted-foreground);
    font-size: 0.8rem;
  }

  dd {
    margin: 0;
    font-size: 1.1rem;
    font-variant-numeric: tabular-nums;
    font-weight: 600;
  }
}

@media (width >= 62rem) {
  .figures {
    grid-template-columns: repeat(4, 1fr);
  }
}

/* On a phone it's one line, under the picture. */
@container (width < 36rem) {
  .readout {
    display: flex;
    flex-wrap: wrap;
    order: 1;
    align-items: baseline;
    justify-content: space-between;
    padding: 0 0.75rem 0.5rem;

    .verdict {
      margin: 0;
      padding-inline: 0.4rem;
    }
  }

  .angle strong {
    display: inline;
    font-size: 1.75rem;
  }

  .angle span {
    font-size: 0.9rem;
  }
}

@container (width >= 36rem) {
  .readout {
    position: absolute;
    width: max(15rem, 31cqi);
  }
}
