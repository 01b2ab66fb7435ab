.city {
  position: relative;
  flex: 1;
  min-width: 0;
  color: var(--muted-foreground);
  font-size: 0.78rem;
  line-height: 1.2;
}

.city :global(input) {
  width: 100%;
  height: 2.3rem;
  padding: 0 1.6rem 0 0;
  border-width: 0 0 1px;
  border-radius: 0;
  background: none;
  box-shadow: none;
  color: var(--foreground);
  font: 600 1.6rem var(--font-heading);
  text-overflow: ellipsis;
}

.city > :global(svg) {
  position: absolute;
  right: 0.3rem;
  bottom: 0.6rem;
  width: 1rem;
  height: 1rem;
  pointer-events: none;
}

details {
  margin: 0;
  padding: 0;
  border: 0;
}

summary {
  padding: 0.45rem 0 0.6rem;
  color: var(--muted-foreground);
  font-size: 0.8rem;
  font-weight: 400;
}

summary:hover {
  color: var(--foreground);
}

.fields {
  display: grid;
  grid-template-columns: repeat(2, minmax(0, 1fr));
  gap: 0.6rem 0.75rem;
  margin: 0 0 0.9rem;
  padding: 0.8rem;
  border-radius: var(--radius);
  background: var(--card);
}

.fields :global(:is(input, select)) {
  width: 100%;
}

.whole-row {
  grid-column: 1 / -1;
}

.date {
  display: grid;
  grid-template-columns: repeat(2, minmax(0, 1fr));
  gap: 0.35rem;
}

.date span {
  grid-column: 1 / -1;
}
