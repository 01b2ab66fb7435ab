.hourglass {
  position: relative;
  height: clamp(30rem, 100svh - 17rem, 46rem);
}

canvas {
  position: absolute;
  inset: 0;
  width: 100%;
  height: 100%;
}
