.hours {
  display: grid;
  grid-template-columns: minmax(0, 1fr) auto minmax(0, 1fr);
  align-items: center;
  gap: 0.4rem;
}

small {
  grid-column: 1 / -1;
  margin: 0;
}

span {
  color: var(--muted-foreground);
}

input {
  width: 100%;
  padding-inline: 0.5rem;
}

input::-webkit-calendar-picker-indicator {
  display: none;
}
