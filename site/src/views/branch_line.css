.branch-line {
  display: flex;
  flex: 1;
  align-items: center;
  gap: 0.5rem;
  min-width: 0;
  padding-block: 0.25rem;
}

/* The dots lead the eye from an answer to its outcome, as in a printed key. */
.lead { display: flex; flex: 1 1 auto; align-items: center; gap: 0.5rem; }
.lead::after { content: ""; flex: 1; border-block-end: 2px dotted var(--border); }
.lead b { font-weight: 600; }

.lead-number {
  flex: none;
  min-width: 1.5rem;
  color: var(--muted-foreground);
  font-size: 0.85em;
  font-variant-numeric: tabular-nums;
}

.next {
  position: relative;
  display: flex;
  flex: none;
  align-items: center;
  gap: 0.35rem;
  width: 13rem;
  color: var(--tone);
  font-weight: 500;
}

.question {
  padding: 0.15rem 0.6rem 0.15rem 0.25rem;
  cursor: grab;
  user-select: none;
  border: 1px solid color-mix(in oklab, var(--primary) 35%, transparent);
  border-radius: 1rem;
  background: color-mix(in oklab, var(--primary) 9%, var(--paper));
  color: var(--primary-text);
}

.offer {
  display: flex;
  align-items: center;
  gap: 0.25rem;
  width: auto;
  padding: 0.15rem 0.6rem 0.15rem 0.4rem;
  border: 1px dashed var(--muted-foreground);
  border-radius: 1rem;
  color: var(--foreground);
}

.offer:hover { border-style: solid; background: var(--paper); color: var(--primary-text); }

/* While a question is held, a count takes the offer's place without changing the row's size. */
.covered { visibility: hidden; }
.left { position: absolute; white-space: nowrap; }

.question :global(svg) { opacity: 0.55; }
.question.held { border-style: dashed; background: none; }

[data-status="out_of_season"] .question {
  border-color: var(--tone);
  background: none;
  color: var(--tone);
}

/* When a row is short of room, its leaves wrap before its words do. */
.branch-line > :global(.leaves) { flex-shrink: 100000;  }

@container (width < 50rem) {
  .next { width: 11rem; }
  .branch-line > :global(.leaves) { --leaf-size: 1.1rem; }
}

/* In a narrow outline, the answer has a line to itself. */
@container (width < 40rem) {
  .branch-line { flex-wrap: wrap; gap: 0.15rem 0.5rem; }
  .lead { flex-basis: 100%; align-items: baseline; }
  .lead::after { content: none; }
  .next { flex: initial; order: 1; width: auto; margin-inline-start: 2rem; }
  .branch-line > :global(.leaves) { flex: 1; order: 2; justify-content: start; }
}
