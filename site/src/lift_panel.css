.lift-panel p {
  margin: 0;
  font-size: 0.875rem;
}

.suggestion {
  display: grid;
  gap: 0.35rem;
  padding: 0.9rem 1.1rem 0.4rem;
  border-radius: calc(var(--panel-radius) - 1px) calc(var(--panel-radius) - 1px) 0 0;
  background: color-mix(in srgb, var(--primary) 9%, var(--card));
}

.question {
  :global(label) {
    display: flex;
    gap: 0.5rem;
    align-items: baseline;
    font-size: 1rem;
    font-weight: 600;
  }

  :global(.input) {
    width: 5rem;
  }
}

.answer {
  display: flex;
  flex-wrap: wrap;
  gap: 0.4rem;
  align-items: center;
  justify-content: space-between;

  output {
    font: 700 2rem / 1.25 var(--font-heading);
  }
}

/* The two lines are as tall as the one, so nothing moves as the packs come and go. */
.packed {
  output {
    display: block;
    font-size: 1.5rem;
    line-height: 1.5rem;
  }

  .packs {
    line-height: 1rem;
    font-weight: 600;
  }
}

/* It takes the place of "Lift it", so nothing moves as it comes and goes under a ballast slider. */
.excess {
  flex: 1;
  line-height: 1.2;
  text-align: end;
  color: var(--poor);
  font-variant-numeric: tabular-nums;
  font-weight: 600;
}

.lift {
  gap: 0.6rem 0.75rem;
  padding: 0.9rem 1.1rem 0.6rem;

  > :global(input), > p, > .check {
    grid-column: 1 / -1;
  }

  select {
    width: 100%;
  }
}

/* These keep their height, so that the controls below don't move in the middle of a click. */
.reason, .check {
  min-height: 2.7rem;
}

.check {
  margin-top: -0.6rem;
}
