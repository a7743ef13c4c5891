.no-chart {
  display: grid;
  flex: 1;
  place-content: center;
  padding: 2rem 15%;
  border: 1px dashed var(--border);
  border-radius: 10px;
  color: var(--muted-foreground);
  text-align: center;
}
