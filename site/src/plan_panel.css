.plan {
  display: grid;
  grid-template-columns: minmax(0, 1fr);
  gap: 0.7rem;
  padding: 0.9rem 1.1rem 1rem;
  --background: var(--card);
  font-size: 0.875rem;

  h2 {
    margin: 0;
    font: 700 1.2rem var(--font-heading);
  }
}

.plan-controls {
  display: flex;
  flex-wrap: wrap;
  gap: 0.6rem;
  align-items: end;

  > :global(.field) {
    flex: 1 1 7rem;
  }
}

.totals {
  display: flex;
  flex-wrap: wrap;
  gap: 0.25rem 1.75rem;
  margin: 0;

  dt {
    color: var(--muted-foreground);
  }

  dd {
    margin: 0;
    font-size: 1rem;
    font-variant-numeric: tabular-nums;
    font-weight: 600;
  }
}

/* Each card has its lift on top, and her two angles side by side below. */
.plan :global(tbody tr) {
  grid-template-columns: repeat(2, minmax(0, 1fr));
  row-gap: 0.15rem;
  padding-block: 0.5rem;
}

.entry, .pumping, .overload {
  display: block;
  overflow-wrap: anywhere;
  white-space: normal;
}

.pumping {
  color: var(--liquid);
  font-weight: 400;
}

.overload {
  margin: 0;
  color: var(--bad);
  font-weight: 600;
}

/* It holds the place of a long plan, so that the ship beside it doesn't jump up the page. */
.waiting {
  min-height: 40rem;
}

/*
 * The ship scrolls away with the plan's end, so a plan keeps its height as its rows run out. Below
 * its heading, it's as tall as the stage can be. That's the window's height, or a little over
 * the 50.5rem that the stage comes to when the page is at its widest (`.page` in style.css).
 */
@media (width >= 62rem) and (height >= 37rem) {
  .plan:has(.totals, .waiting) {
    --tallest-stage: 52rem;
    --heading: 4rem;
    align-content: start;
    min-height: calc(min(100dvh, var(--tallest-stage)) + var(--heading));
  }
}

.ending {
  margin: 0;
  font-weight: 600;
}

.leftovers {
  margin: -0.4rem 0 0;
  padding: 0;
  list-style: none;
  overflow-wrap: anywhere;

  b {
    color: var(--poor);
  }
}
