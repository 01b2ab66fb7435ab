footer {
  display: grid;
  grid-template-columns: repeat(auto-fit, minmax(14rem, 1fr));
  gap: 1.25rem 2rem;
  margin-top: 2.5rem;
}

h3 {
  margin: 0 0 0.3rem;
  font: 600 1.05rem var(--font-heading);
}

p {
  margin: 0;
  color: var(--muted-foreground);
  font-size: 0.82rem;
}
