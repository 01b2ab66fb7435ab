.break {
  display: grid;
  gap: 0.35rem;
}

.break label {
  justify-self: start;
  gap: 0.35rem;
  color: var(--muted-foreground);
  font-size: 0.8rem;
  font-weight: 400;
  white-space: nowrap;
}
