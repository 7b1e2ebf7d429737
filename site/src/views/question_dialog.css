.states { display: grid; gap: 0.3rem; }
.state { display: flex; align-items: center; justify-content: space-between; gap: 1rem; }
.state button { min-width: 2.5rem; }
.state [aria-pressed="true"] { background: var(--primary); color: var(--primary-foreground); }

.preview { padding: 0.5rem 0.75rem; border-radius: 0.7rem; background: var(--desk); }
