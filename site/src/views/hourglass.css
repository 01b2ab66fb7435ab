.hourglass {
  position: relative;
  height: clamp(30rem, 100svh - 17rem, 46rem);
}

canvas {
  position: absolute;
  inset: 0;
  width: 100%;
  height: 100%;
}

button {
  position: absolute;
  bottom: 0;
  left: 0;
  color: var(--muted-foreground);
}

@media (prefers-reduced-motion: reduce) {
  button {
    display: none;
  }
}

/* The margins are those of the glass, in picture/frame.stet, so each label is under its jar. */
.jar-labels {
  position: relative;
  display: grid;
  grid-template-columns: repeat(12, minmax(0, 1fr));
  margin: 0.2rem 10px 0 34px;
  padding: 0;
  list-style: none;
  color: var(--muted-foreground);
  font-size: clamp(0.6rem, 2.8vw, 0.75rem);
  line-height: 1.35;
  text-align: center;
}

.jar-labels::before {
  content: "hours";
  position: absolute;
  bottom: 0;
  left: -34px;
}

.jar-labels li {
  margin: 0;
}

.jar-labels b {
  display: block;
  color: var(--primary-text);
  font-weight: 600;
}
