.workdays {
  display: grid;
  grid-template-columns: repeat(7, minmax(0, 1fr));
  gap: 0.2rem;
}

.workdays button {
  min-width: 0;
  padding: 0;
  color: var(--muted-foreground);
  font-size: 0.78rem;
}

.workdays button[aria-pressed="true"] {
  border-color: var(--busy);
  background: var(--busy);
  color: #fff;
}

.commute :global(label) {
  display: flex;
  justify-content: space-between;
  align-items: center;
  color: var(--muted-foreground);
  font-size: 0.8rem;
  font-weight: 400;
}

.commute :global(input) {
  width: 4.5rem;
}

.link {
  justify-self: start;
  font-size: 0.8rem;
  text-align: left;
  white-space: normal;
}

.day-by-day {
  width: min(46rem, 100vw - 1.5rem);
  max-width: none;
}

.day {
  display: flex;
  flex-wrap: wrap;
  align-items: baseline;
  gap: 0.4rem 1.5rem;
  padding-block: 0.5rem;
  border-top: 1px solid var(--border);
}

.day h3 {
  flex: 0 0 5.5rem;
  margin: 0;
  font: 600 0.9rem var(--font-sans);
}

.part {
  display: grid;
  flex: 1 1 15rem;
  grid-template-columns: 3.9rem 1fr;
  align-items: baseline;
}
