.scoreboard { display: flex; align-items: center; gap: 0.5rem 2rem; padding: 0.6rem 1.25rem; }

dl { display: flex; gap: 1.5rem; margin: 0; }
dl > div { display: flex; flex-direction: column-reverse; }

dt {
  margin: 0;
  color: var(--muted-foreground);
  font-size: 0.8rem;
  font-weight: 400;
  white-space: nowrap;
}

dd { margin: 0; color: var(--primary-text); font: 700 2.1rem / 1.1 var(--font-heading); }
dd small { color: var(--muted-foreground); font-size: 1rem; font-weight: 400; }

dd :global(.link) { margin-inline-start: 0.3rem; font: 0.8rem var(--font-sans); }
.left-over { color: var(--foreground); font: 0.9rem / 1.35 var(--font-sans); text-align: start; }
.left-over p { margin: 0 0 0.4rem; }
.left-over ul { max-height: 50dvh; margin: 0; padding: 0; list-style: none; overflow-y: auto; }
.left-over li { --leaf-size: 1.2rem; display: flex; align-items: center; gap: 0.4rem; margin: 0.2rem 0; }

figure { flex: 1; min-width: 0; margin: 0; }
figcaption { margin: 0; color: var(--muted-foreground); font-size: 0.8rem; text-align: center; }

.ladder { display: flex; gap: 0.5rem; margin: 0; padding: 0; list-style: none; overflow-x: auto; }
.ladder li { display: grid; align-content: end; margin: 0; text-align: center; }
.ladder small { font-weight: 600; white-space: nowrap; }

.ladder div {
  display: flex;
  flex-wrap: wrap;
  justify-content: center;
  max-height: 4.8rem;
  overflow-y: auto;
  border-block-end: 3px solid color-mix(in oklab, var(--primary) 35%, var(--paper));
}

.marker {
  --leaf-size: clamp(1.4rem, 2.2vw, 1.9rem);
  width: auto;
  padding: 0.15rem;
  border-radius: 0.4rem;
  line-height: 0;
  outline-offset: -2px;
}

.crowded .marker { --leaf-size: 1rem; padding: 0.05rem; }

.marker:hover, .marker[aria-pressed="true"] {
  background: color-mix(in oklab, var(--primary) 18%, var(--paper));
}

.unnamed:not(:hover, [aria-pressed="true"]) { opacity: 0.42; }

@media (width < 60rem) {
  .scoreboard { flex-direction: column; align-items: stretch; }
  dl { flex-wrap: wrap; gap: 0.5rem 1.5rem; justify-content: space-around; text-align: center; }
  .ladder div { max-height: 7.5rem; }
}
