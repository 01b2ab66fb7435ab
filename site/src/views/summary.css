.headline {
  /* Room is kept for each line, so that the hourglasses stay put as its words change. */
  min-height: 2.6lh;
  margin: 0 0 0.9rem;
  font-family: var(--font-heading);
  font-size: clamp(1.2rem, 1.85vw, 1.65rem);
  line-height: 1.25;
}

/* Naming the tried shifts may take another line. */
.headline.two-weeks {
  min-height: 3.4lh;
}

.headline strong {
  color: var(--primary-text);
  white-space: nowrap;
}

.headline .muted {
  display: block;
  font-size: 0.8em;
}

.headline small.muted {
  font-size: max(0.65em, 0.9rem);
  line-height: inherit;
}

.total {
  margin: 0;
  text-align: right;
  white-space: nowrap;
}

.facts {
  display: grid;
  grid-template-columns: repeat(3, 1fr);
  gap: 1rem;
  margin: 1.25rem 0;
  padding: 0;
  list-style: none;
  text-align: center;
}

.total,
.facts li {
  margin: 0;
  color: var(--muted-foreground);
  font-size: 0.78rem;
  line-height: 1.3;
}

b {
  display: block;
  color: var(--foreground);
  font: 600 1.5rem / 1.2 var(--font-heading);
  font-variant-numeric: lining-nums;
}

.total b {
  color: var(--primary-text);
  font-size: 1.9rem;
  line-height: 1;
}

.bleak b {
  color: #ff9db0;
}
