.bar {
  display: flex;
  flex-wrap: wrap;
  align-items: center;
  gap: 0.25rem;
  padding: 0.5rem 0.75rem;
  border-block-end: 1px solid var(--border);
}

.to-do {
  display: inline-flex;
  align-items: center;
  gap: 0.4rem;
  padding-inline: 0.5rem;
  color: var(--tone);
  font-weight: 500;
}

.to-do::before {
  content: "";
  width: 0.5rem;
  height: 0.5rem;
  border-radius: 50%;
  background: currentColor;
}

.actions { display: flex; gap: 0.25rem; margin-inline-start: auto; }

/* The prompt lies over the bar, and grows upward if it's taller, so that it shifts no row. */
.bars { position: relative; }
.covered { visibility: hidden; }

.moving {
  position: absolute;
  inset: auto 0 0;
  flex-wrap: nowrap;
  min-height: 100%;
  border-radius: 0.85rem 0.85rem 0 0;
  background: color-mix(in oklab, var(--primary) 13%, var(--paper));
  overflow-wrap: anywhere;
}

.moving .actions { flex: none; }
