.frame {
  display: flex;
  flex: 1 1 auto;
  flex-direction: column;
  min-height: 0;
  container-type: inline-size;
}

.outline { flex: 1; min-height: 0; outline-offset: -2px; padding: 0.5rem; font: inherit; }

.branch {
  height: auto;
  min-height: 2.3rem;
  border-radius: 0.5rem;
  white-space: normal;
}

.branch[aria-selected="true"] {
  background: color-mix(in oklab, var(--primary) 13%, var(--paper));
  color: inherit;
}

.faded :global(.branch-line) { opacity: 0.35; }

.branch.target { outline: 2px solid var(--primary); outline-offset: -2px; }

.ghost-question {
  position: fixed;
  z-index: 10;
  translate: 0.75rem 0.75rem;
  padding: 0.3rem 0.75rem;
  border-radius: 0.6rem;
  background: var(--primary);
  color: var(--primary-foreground);
  box-shadow: 0 6px 16px rgb(0 0 0 / 25%);
  pointer-events: none;
}

.ghost-question small { display: block; color: inherit; }
