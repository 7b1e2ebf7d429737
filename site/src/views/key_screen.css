.bench {
  display: grid;
  grid-template-columns: minmax(0, 1fr) clamp(19rem, 29vw, 25rem);
  gap: 1rem;
  height: calc(100dvh - 7rem);
}
