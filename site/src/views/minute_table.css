.minutes {
  margin-top: 1.5rem;
}

header {
  display: flex;
  flex-wrap: wrap;
  align-items: center;
  justify-content: space-between;
  gap: 0.5rem 1.5rem;
  margin-bottom: 0.75rem;
}

.keys {
  display: flex;
  flex-wrap: wrap;
  gap: 0.2rem 1rem;
  margin-top: 0.6rem;
}

.shares {
  display: flex;
  width: clamp(3.5rem, 16vw, 13rem);
  height: 0.7rem;
  overflow: hidden;
  border-radius: 3px;
}

.shares span {
  background: var(--swatch);
}

.spent-asleep { --swatch: var(--asleep) }
.spent-busy { --swatch: var(--busy) }
.spent-sunny { --swatch: var(--primary) }
.spent-dark { --swatch: #33385f }

.minutes :global(tr:has(.year)) {
  --row-background: var(--muted);
  font-weight: 600;
}
