.switch {
  font-size: 0.8rem;
  font-weight: 400;
}

.week-tabs :global([role="tab"]) {
  flex: 1;
  min-width: 0;
  white-space: normal;
}

.usual-hours {
  display: grid;
  grid-template-columns: minmax(0, 1fr);
  gap: 0.55rem;
}

.workdays {
  display: grid;
  grid-template-columns: repeat(7, minmax(0, 1fr));
  gap: 0.2rem;
}

.workdays button {
  min-width: 0;
  padding: 0;
  color: var(--muted-foreground);
  font-size: 0.78rem;
}

.workdays button[aria-pressed="true"] {
  border-color: var(--busy);
  background: var(--busy);
  color: #fff;
}

.commute :global(label) {
  display: flex;
  justify-content: space-between;
  align-items: center;
  color: var(--muted-foreground);
  font-size: 0.8rem;
  font-weight: 400;
}

.commute :global(input) {
  width: 4.5rem;
}

.link {
  align-self: start;
  font-size: 0.8rem;
  text-align: left;
  white-space: normal;
}

.break {
  display: grid;
  gap: 0.35rem;
}

.break label {
  justify-self: start;
  gap: 0.35rem;
  color: var(--muted-foreground);
  font-size: 0.8rem;
  font-weight: 400;
  white-space: nowrap;
}

.day-by-day {
  width: min(66rem, 100vw - 1.5rem);
  max-width: none;
  scroll-padding-top: 3rem;
}

.day-by-day h2 {
  position: sticky;
  top: -1.5rem;
  z-index: 1;
  margin-block: -0.5rem 0;
  padding-block: 0.5rem;
  background: var(--popover);
}

/* The look pulls this up towards its heading, whose background would then cover it. */
.day-by-day h2 + p {
  margin-top: 0;
}

.day {
  display: grid;
  grid-template-columns: 5.5rem repeat(3, minmax(0, 1fr));
  align-items: baseline;
  gap: 0.4rem 1.5rem;
  padding-block: 0.5rem;
  border-top: 1px solid var(--border);
}

.day h3 {
  margin: 0;
  font: 600 0.9rem var(--font-sans);
}

.part,
.day .break {
  display: grid;
  grid-template-columns: 3.9rem 1fr;
  align-items: baseline;
  gap: 0;
}

.day .break label {
  align-self: start;
  align-content: center;
  min-height: 2rem;
}

@media (width < 66rem) {
  .day-by-day {
    width: min(46rem, 100vw - 1.5rem);
  }

  .day {
    grid-template-columns: 5.5rem repeat(2, minmax(0, 1fr));
  }

  .day .break {
    grid-column: -2;
  }
}

@media (width < 44rem) {
  .day {
    grid-template-columns: minmax(0, 1fr);
  }
}
