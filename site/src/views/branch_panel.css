.panel {
  display: flex;
  flex-direction: column;
  gap: 0.8rem;
  padding: 1.1rem 1.25rem;
  overflow-y: auto;
}

.panel > :global(:not(dialog)) { margin: 0; }
h2 { margin: 0; font-size: 1.4rem; line-height: 1.2; }
hgroup p, .note { margin: 0; color: var(--muted-foreground); font-size: 0.85rem; }

.verdict {
  padding-inline-start: 0.65rem;
  border-inline-start: 3px solid var(--tone);
  color: var(--tone);
  font-weight: 500;
}

.present, .advice { display: flex; padding: 0; list-style: none; }
.present { flex-wrap: wrap; gap: 0.3rem; }

/* A long list goes last, so that it doesn't push the buttons out of sight. */
.present.long {
  order: 1;
  padding-block-start: 0.8rem;
  border-block-start: 1px solid var(--border);
}

.present li {
  --leaf-size: 1.2rem;
  display: flex;
  align-items: center;
  gap: 0.3rem;
  margin: 0;
  padding: 0.1rem 0.55rem 0.1rem 0.35rem;
  border-radius: 1rem;
  background: var(--desk);
  font-size: 0.85rem;
}

.present small { color: var(--caution); }

.advice { flex-direction: column; gap: 0.4rem; }
.advice li { display: flex; gap: 0.5rem; margin: 0; }
.advice :global(svg) { flex: none; margin-block-start: 0.2em; color: var(--muted-foreground); }
