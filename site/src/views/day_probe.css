.probe {
  position: absolute;
  cursor: grab;
  touch-action: pan-y pinch-zoom;
  user-select: none;
}

.dragging {
  cursor: grabbing;
}

.hairline {
  position: absolute;
  inset-inline: 0;
  height: 1px;
  background: #fff;
  box-shadow: 0 0 0 1px rgb(10 12 32 / 0.6);
  pointer-events: none;
}

.reading {
  position: absolute;
  inset: auto 0 0.6rem;
  width: fit-content;
  margin: 0 auto;
  padding: 0.35rem 0.7rem;
  border: 1px solid var(--border);
  border-radius: 0.5rem;
  background: rgb(10 12 32 / 0.93);
  color: var(--muted-foreground);
  font-size: 0.78rem;
  font-variant-numeric: tabular-nums;
  line-height: 1.4;
  text-align: center;
}

.high .reading {
  inset: 0.6rem 0 auto;
}

b {
  display: block;
  color: var(--foreground);
}

em {
  color: var(--primary-text);
  font-style: normal;
}
