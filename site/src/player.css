.player {
  display: grid;
  grid-template-columns: auto minmax(0, 1fr);
  gap: 0.15rem 0.75rem;
  align-items: center;
  padding: 0.6rem 1.25rem 0.4rem;
}

.play {
  width: 8.5rem;
}

/* The slider's ends line up with the middles of the first and last steps. */
.track :global(input) {
  display: block;
  width: calc(80% + 1rem);
  margin-inline: auto;
}

.steps {
  display: grid;
  grid-template-columns: repeat(5, 1fr);

  button {
    justify-content: center;
    padding-block: 0.2rem;
    background: none;
    color: var(--muted-foreground);
    font-size: 0.8rem;
    text-align: center;
  }

  [aria-pressed="true"] {
    color: var(--primary-text);
    font-weight: 700;
  }
}

.story {
  display: flex;
  flex-wrap: wrap;
  grid-column: 1 / -1;
  gap: 0.25rem 1rem;
  align-items: center;
  justify-content: space-between;
  min-height: 2rem;

  p {
    margin: 0;
    font-size: 0.925rem;
  }
}

/* The story keeps its height as the button comes and goes, or the controls above it would move. */
@media (width >= 62rem) {
  .story {
    flex-wrap: nowrap;

    button {
      flex: none;
    }
  }
}

@media (62rem <= width < 72rem) {
  .story {
    min-height: 2.9rem;
  }
}

@media (width < 36rem) {
  .player {
    grid-template-columns: minmax(0, 1fr);
    padding-inline: 0.75rem;
  }

  .play {
    width: auto;
  }

  .story {
    min-height: 3rem;
  }
}
