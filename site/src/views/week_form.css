.switch {
  font-size: 0.8rem;
  font-weight: 400;
}

.week-tabs :global([role="tab"]) {
  flex: 1;
  min-width: 0;
  white-space: normal;
}

.usual-hours {
  display: grid;
  grid-template-columns: minmax(0, 1fr);
  gap: 0.55rem;
}

.workdays {
  display: grid;
  grid-template-columns: repeat(7, minmax(0, 1fr));
  gap: 0.2rem;
}

.workdays button {
  min-width: 0;
  padding: 0;
  color: var(--muted-foreground);
  font-size: 0.78rem;
}

.workdays button[aria-pressed="true"] {
  border-color: var(--busy);
  background: var(--busy);
  color: #fff;
}

.commute :global(label) {
  display: flex;
  justify-content: space-between;
  align-items: center;
  color: var(--muted-foreground);
  font-size: 0.8rem;
  font-weight: 400;
}

.commute :global(input) {
  width: 4.5rem;
}

.link {
  align-self: start;
  font-size: 0.8rem;
  text-align: left;
  white-space: normal;
}
