.day-by-day {
  width: min(66rem, 100vw - 1.5rem);
  max-width: none;
  scroll-padding-top: 3rem;
}

.day-by-day h2 {
  position: sticky;
  top: -1.5rem;
  z-index: 1;
  margin-block: -0.5rem 0;
  padding-block: 0.5rem;
  background: var(--popover);
}

/* The look pulls this up towards its heading, whose background would then cover it. */
.day-by-day h2 + p {
  margin-top: 0;
}

.day {
  display: grid;
  grid-template-columns: 5.5rem repeat(3, minmax(0, 1fr));
  align-items: baseline;
  gap: 0.4rem 1.5rem;
  padding-block: 0.5rem;
  border-top: 1px solid var(--border);
}

.day h3 {
  margin: 0;
  font: 600 0.9rem var(--font-sans);
}

.part,
.day :global(.break) {
  display: grid;
  grid-template-columns: 3.9rem 1fr;
  align-items: baseline;
  gap: 0;
}

.day :global(.break label) {
  align-self: start;
  align-content: center;
  min-height: 2rem;
}

@media (width < 66rem) {
  .day-by-day {
    width: min(46rem, 100vw - 1.5rem);
  }

  .day {
    grid-template-columns: 5.5rem repeat(2, minmax(0, 1fr));
  }

  .day :global(.break) {
    grid-column: -2;
  }
}

@media (width < 44rem) {
  .day {
    grid-template-columns: minmax(0, 1fr);
  }
}
