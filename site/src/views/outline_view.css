.outline { flex: 1; min-height: 0; outline-offset: -2px; padding: 0.5rem; font: inherit; }

.branch {
  height: auto;
  min-height: 2.3rem;
  border-radius: 0.5rem;
  white-space: normal;
}

.branch[aria-selected="true"] {
  background: color-mix(in oklab, var(--primary) 13%, var(--paper));
  color: inherit;
}

.faded :global(.branch-line) { opacity: 0.35; }

.branch.target { outline: 2px solid var(--primary); outline-offset: -2px; }
