.bench { display: grid; grid-template-columns: minmax(0, 1fr); gap: 0.75rem; }

.board {
  display: flex;
  flex-direction: column;
  max-height: 70dvh;
  min-height: 0;
  overflow: hidden;
}

/* The prompt for a move may reach above the board. */
.board:has(:global(.moving)) { overflow: visible; }

.how-to {
  margin: 0;
  padding: 0.35rem 1.25rem;
  border-block-start: 1px solid var(--border);
  color: var(--muted-foreground);
  font-size: 0.8rem;
}

.bare {
  display: flex;
  flex: 8 1 auto;
  flex-wrap: wrap;
  place-content: start center;
  gap: 0.5rem;
  padding: 1rem;
}

.bare p { flex-basis: 100%; margin: 0; color: var(--muted-foreground); text-align: center; }

.first-steps {
  --leaf-size: 4rem;
  display: grid;
  justify-items: center;
  gap: 0.75rem;
  padding: 4rem 1.5rem;
  text-align: center;
}

.first-steps :is(h2, p) { max-width: 28rem; margin: 0; }

/* On a wide screen the bench fills the window, and the outline and the panel scroll by themselves. */
@media screen and (width >= 60rem) {
  .bench {
    grid-template: auto minmax(0, 1fr) / minmax(0, 1fr) clamp(19rem, 29vw, 25rem);
    height: max(34rem, 100dvh - 8.75rem);
  }

  .bench > :global(.scoreboard) { grid-column: 1 / -1; }
  .board { max-height: none; }
}
