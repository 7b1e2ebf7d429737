.masthead {
  display: flex;
  flex-wrap: wrap;
  align-items: center;
  gap: 0.5rem 1rem;
}

hgroup { flex: 1 1 18rem; margin: 0; }

hgroup p {
  margin: 0;
  color: var(--primary-text);
  font-size: 0.7rem;
  font-weight: 600;
  letter-spacing: 0.14em;
  line-height: 1;
  text-transform: uppercase;
}

h1 {
  margin: 0;
  font-size: clamp(1.3rem, 2.4vw, 1.75rem);
  line-height: 1.15;
  overflow-wrap: anywhere;
}

.tools { display: flex; }

.seasons { background: color-mix(in oklab, var(--primary) 12%, var(--desk)); }
.seasons [aria-pressed="true"] { background: var(--primary); color: var(--primary-foreground); }

@media (width < 48rem) {
  .masthead { gap: 0.5rem 0; }
  hgroup { flex-basis: 10rem; }
  hgroup p { letter-spacing: 0.04em; }
  .seasons { order: 1; width: 100%; }
  .seasons button { flex: 1; gap: 0.25rem; padding-inline: 0.25rem; }
}
