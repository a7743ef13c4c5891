@import "stet/look";

@palette { color: #0d6f82 }

:root {
  --font-heading: "Iowan Old Style", Charter, Georgia, "DejaVu Serif", serif;
  --paper: light-dark(#f7f4ec, #0c161d);
  --panel-radius: 14px;

  /* Each of these colors means the same thing in the picture, the charts and the text. */
  --load: light-dark(#c8451b, #ff9468);
  --liquid: light-dark(#1d6fd1, #7db6ff);
  --gravity: light-dark(#1c2733, #f1f5f8);
  --buoyancy: light-dark(#087a6b, #52dcc5);
  --metacentre: light-dark(#7a3fc0, #c9a3ff);
  --good: light-dark(#136c3e, #7fe0a8);
  --poor: light-dark(#8a5200, #ffc864);
  --bad: light-dark(#b3201b, #ff9a92);
}

html, body {
  background: var(--paper);
}

.page {
  max-width: 92rem;
  margin-inline: auto;
  padding: 1rem clamp(0.75rem, 2vw, 1.75rem) 3rem;
}

.masthead {
  display: flex;
  flex-wrap: wrap;
  gap: 0.6rem 0.75rem;
  align-items: center;
  margin-bottom: 0.9rem;

  hgroup {
    flex: 1 1 20rem;
  }

  h1 {
    margin: 0;
    font-size: 1.65rem;
    line-height: 1.15;
  }

  p {
    margin: 0;
    color: var(--muted-foreground);
    font-size: 0.9rem;
  }
}

.exercises {
  display: flex;
  flex-wrap: wrap;
  gap: 0.35rem;

  button {
    border: 1px solid var(--border);
    border-radius: 1rem;
    background: var(--card);
  }

  [aria-pressed="true"] {
    border-color: transparent;
    background: var(--primary);
    color: var(--primary-foreground);
  }
}

.retreats {
  display: flex;
}

.task {
  margin: 0;
  padding: 0.5rem 1.25rem;
  font-size: 0.875rem;
}

/* Every card on the page. The look has its own `card`, with rules that these don't want. */
.panel, .cards > article {
  border: 1px solid var(--border);
  border-radius: var(--panel-radius);
  background: var(--card);
}

.stage {
  overflow: hidden;
}

.window {
  position: relative;
  display: flex;
  flex-direction: column;
  container-type: inline-size;
}

.bridge {
  display: grid;
  grid-template-columns: minmax(0, 1fr);
  gap: 1rem 1.25rem;
  align-items: start;
}

aside {
  display: grid;
  grid-template-columns: minmax(0, 1fr);
  gap: 1rem;
  align-content: start;
}

@media (width >= 62rem) {
  .bridge {
    grid-template-columns: minmax(0, 1fr) 24rem;
  }
}

/* The whole stage stays in view beside a long plan or list of cargo. Only the picture gives way. */
@media (width >= 62rem) and (height >= 37rem) {
  .stage {
    position: sticky;
    top: 0.75rem;
    display: flex;
    flex-direction: column;
    max-height: calc(100dvh - 1.5rem);
  }

  .window {
    min-height: 0;
  }
}

/* A figure needs no room between it and its unit. */
.input > input {
  padding-inline-end: 0;

  + span {
    margin-inline-start: 0;
  }
}

/* Two or three to a row, or fewer if that's too narrow for the longest weight or length. */
.fields {
  --least-width: 8.25rem;
  --least-share: 40%;
  display: grid;
  grid-template-columns:
    repeat(auto-fill, minmax(max(var(--least-width), var(--least-share)), 1fr));
  gap: 0.5rem 0.6rem;
  align-items: start;

  &.thirds {
    --least-width: 6.25rem;
    --least-share: 30%;
  }
}

.hint {
  margin: 0;
  color: var(--muted-foreground);
  font-size: 0.825rem;
}

.caution {
  margin: 0.5rem 0 0;
  color: var(--poor);
  font-size: 0.875rem;
  font-weight: 600;
}

.chapter {
  margin-top: 2.25rem;

  > hgroup {
    margin-bottom: 0.9rem;

    h2 {
      margin: 0;
      font: 700 1.4rem var(--font-heading);
    }

    p {
      margin: 0.15rem 0 0;
      color: var(--muted-foreground);
    }
  }
}

.cards {
  display: grid;
  grid-template-columns: repeat(auto-fit, minmax(min(19rem, 100%), 1fr));
  gap: 1.25rem;

  + .cards {
    margin-top: 1.25rem;
  }

  > article {
    display: flex;
    flex-direction: column;
    gap: 0.75rem;
    margin: 0;
    padding: 1.1rem 1.25rem;

    > :is(h3, p) {
      margin: 0;
    }

    > p:not(.hint) {
      font-size: 0.925rem;
    }
  }
}

.small-print {
  max-width: 48rem;
  margin-top: 2rem;
}

@media (width < 36rem) {
  .masthead {
    display: grid;
    grid-template-columns: minmax(0, 1fr) auto;
    align-items: start;

    h1 {
      font-size: 1.35rem;
    }
  }

  .exercises {
    grid-area: 2 / 1 / 3 / 3;
  }

  .retreats {
    flex-direction: column;
    align-items: start;
  }

  /* The stage comes apart, so that the hull and her angle can stay in view above the controls. */
  .bridge {
    gap: 0;
  }

  /*
   * The picture is as wide as the window, and its height is 540 ÷ 700 of that (scene.css). Its sky
   * and the top of the crane scroll off before it sticks. The rest stays, above the legend and the
   * readout, and a control that's scrolled to has to stop below all of those.
   */
  html {
    --picture-height: 77vw;
    --scrolled-off: 32vw;
    --legend-and-readout: 5rem;
    scroll-padding-top:
      calc(var(--picture-height) - var(--scrolled-off) + var(--legend-and-readout));
  }

  .stage {
    display: contents;

    > * {
      margin-inline: -0.75rem;
      background: var(--card);
    }

    > .window {
      position: sticky;
      z-index: 2;
      top: calc(-1 * var(--scrolled-off));
      border-bottom: 1px solid var(--border);
    }
  }

  .task {
    padding-inline: 0.75rem;
  }

  aside {
    margin-top: 1rem;
  }
}
