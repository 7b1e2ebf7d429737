.bench { display: grid; grid-template-columns: minmax(0, 1fr); gap: 0.75rem; }

.board { display: flex; flex-direction: column; max-height: 70dvh; min-height: 0; overflow: hidden; }

/* On a wide screen the bench fills the window, and the outline and the panel scroll by themselves. */
@media screen and (width >= 60rem) {
  .bench {
    grid-template: auto minmax(0, 1fr) / minmax(0, 1fr) clamp(19rem, 29vw, 25rem);
    height: max(34rem, 100dvh - 8.25rem);
  }

  .bench > :global(.scoreboard) { grid-column: 1 / -1; }
  .board { max-height: none; }
}
