.suggestion {
  margin-top: 0.9rem;
}

.verdict {
  display: flex;
  align-items: start;
  justify-content: space-between;
  gap: 0.75rem;
}

p {
  margin: 0;
  color: var(--muted-foreground);
  font-size: 0.88rem;
}

strong {
  display: block;
  color: var(--foreground);
  font: 600 1.2rem / 1.35 var(--font-heading);
}

em {
  color: var(--primary-text);
  font-style: normal;
  font-weight: 600;
}

.verdict button {
  flex: 0 0 6.2rem;
  white-space: nowrap;
}

.keep {
  display: flex;
  align-items: center;
  justify-content: space-between;
  gap: 0.5rem;
  min-height: 2.25rem;
}

/* The look's buttons are larger on a touch screen. */
@media (pointer: coarse) {
  .verdict button {
    flex-basis: 6.75rem;
  }

  .keep {
    min-height: 2.75rem;
  }
}

.keep p {
  font-size: 0.8rem;
  line-height: 1.25;
}

.keep button {
  flex: none;
}

.chart {
  display: flex;
  height: 5.5rem;
}

.chart button {
  position: relative;
  flex: 1;
  min-width: 0;
  height: 100%;
  padding: 0;
  border-radius: 2px;
  cursor: not-allowed;
}

.chart .possible {
  cursor: pointer;
}

.chart .possible:hover {
  background: rgb(255 255 255 / 0.08);
}

/* A needle marks the shift that the hourglasses are showing. */
.chart [aria-pressed="true"]::before {
  content: "";
  position: absolute;
  inset: 0 auto 0 50%;
  border-left: 1px dashed var(--foreground);
}

.chart span {
  position: absolute;
  inset-inline: 1px;
  min-height: 2px;
  border-radius: 2px;
  background: var(--swatch);
}

.chart .loss {
  background: #e0607e;
  translate: 0 100%;
}

/* Sun that's gained by working in one's sleep is no gain, so those shifts have no bar. */
.chart .overlaps_sleep {
  border-radius: 0;
  background: var(--swatch);
  opacity: 0.4;
}

.chart .overlaps_sleep span {
  display: none;
}

.possible { --swatch: #d9853c }
.past_limits { --swatch: #474c74 }
.overlaps_sleep { --swatch: repeating-linear-gradient(var(--asleep) 0 2px, transparent 2px 4px) }
.best { --swatch: #ffe596 }

.axis {
  display: grid;
  grid-template-columns: 1fr auto 1fr;
  margin-top: -0.3rem;
  color: var(--muted-foreground);
  font-size: 0.72rem;
}

.axis :last-child {
  text-align: right;
}

.keys {
  display: flex;
  flex-wrap: wrap;
  justify-content: center;
  gap: 0.2rem 0.8rem;
}

.keys .key {
  font-size: 0.72rem;
}
