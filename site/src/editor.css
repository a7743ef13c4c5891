.editor {
  padding: 0.35rem 1.1rem 1rem;

  :global([role="tablist"]) {
    gap: min(1.25rem, 4vw);
  }

  :global([role="tabpanel"]) {
    display: grid;
    grid-template-columns: minmax(0, 1fr);
    gap: 0.75rem;
    margin: 0;
    padding: 0.75rem 0 0;
  }
}

/* Each field has its slider beside it. */
.slid > :global(input) {
  align-self: end;
  width: 100%;
  margin-bottom: 0.35rem;
}
