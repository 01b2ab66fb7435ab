.limits,
.segmented,
.trial {
  display: grid;
  grid-template-columns: repeat(2, minmax(0, 1fr));
  width: 100%;
}

.limits {
  gap: 0.6rem;
}

label,
.hint,
.trial {
  color: var(--muted-foreground);
  font-size: 0.8rem;
  font-weight: 400;
}

output {
  color: var(--foreground);
  text-align: right;
  white-space: nowrap;
}

input,
select {
  grid-column: 1 / -1;
  width: 100%;
}
