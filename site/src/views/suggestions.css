.suggestions { display: grid; gap: 0.6rem; }
h3 { margin: 0.25rem 0 0; font-size: 1.05rem; }
h4 { margin: 0; font: inherit; font-weight: 600; }

.suggestion { padding: 0.55rem 0.75rem; border: 1px solid var(--border); border-radius: 0.7rem; }
.suggestion header { display: flex; align-items: center; gap: 0.5rem; margin-block-end: 0.25rem; }
.suggestion .end { margin-inline-start: auto; }

.answer {
  display: flex;
  align-items: center;
  gap: 0.5rem;
  min-height: 1.75rem;
  margin: 0;
  padding-block: 0.1rem;
}

.answer i { color: var(--muted-foreground); font-family: var(--font-heading); }
.answer > span { flex: 1; line-height: 1.25; }
.answer > :global(.leaves) { max-width: 52%; }
