.outline { flex: 1; min-height: 0; outline-offset: -2px; padding: 0.5rem; font: inherit; }

.branch {
  height: auto;
  min-height: 2.3rem;
  border-radius: 0.5rem;
  white-space: normal;
}

.branch[aria-selected="true"] {
  background: color-mix(in oklab, var(--primary) 13%, var(--paper));
  color: inherit;
}

.faded .branch-line { opacity: 0.35; }

.branch-line {
  display: flex;
  flex: 1;
  align-items: center;
  gap: 0.5rem;
  min-width: 0;
  padding-block: 0.25rem;
}

/* The dots lead the eye from an answer to its outcome, as in a printed key. */
.lead { display: flex; flex: 1; align-items: center; gap: 0.5rem; }
.lead::after { content: ""; flex: 1; border-block-end: 2px dotted var(--border); }
.lead b { font-weight: 600; }

.lead-number {
  flex: none;
  min-width: 1.5rem;
  color: var(--muted-foreground);
  font-size: 0.85em;
  font-variant-numeric: tabular-nums;
}

.next {
  display: flex;
  flex: none;
  align-items: center;
  gap: 0.35rem;
  width: 13rem;
  color: var(--tone);
  font-weight: 500;
}

.question {
  padding: 0.15rem 0.6rem;
  border: 1px solid color-mix(in oklab, var(--primary) 35%, transparent);
  border-radius: 1rem;
  background: color-mix(in oklab, var(--primary) 9%, var(--paper));
  color: var(--primary-text);
}

.offer {
  display: flex;
  align-items: center;
  gap: 0.25rem;
  width: auto;
  padding: 0.15rem 0.6rem 0.15rem 0.4rem;
  border: 1px dashed var(--muted-foreground);
  border-radius: 1rem;
  color: var(--foreground);
}

.offer:hover { border-style: solid; background: var(--paper); color: var(--primary-text); }
