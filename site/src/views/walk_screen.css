.walk {
  max-width: 56rem;
  min-height: 30rem;
  margin-inline: auto;
  padding: clamp(1rem, 4vw, 2.5rem);
  outline: none;
  text-align: center;
}

.canopy {
  --leaf-size: clamp(1.6rem, 4vw, 2.6rem);
  display: flex;
  flex-wrap: wrap;
  justify-content: center;
  margin-block-end: 2.75rem;
}

.canopy .fallen { translate: 0 1.75rem; rotate: 100deg; opacity: 0.16; }
.canopy .fallen:nth-child(odd) { rotate: -80deg; }

@media (prefers-reduced-motion: no-preference) {
  .canopy span { transition: translate 0.7s ease-in, rotate 0.7s ease-in-out, opacity 0.7s; }
  .canopy span:nth-child(3n) { transition-duration: 1s; }
}

.eyebrow, .hint { margin: 0; color: var(--muted-foreground); }
.hint { min-height: 1.5em; }
h2 { margin: 0.2rem 0; font-size: clamp(1.5rem, 4vw, 2.2rem); }

.ways {
  display: grid;
  grid-template-columns: repeat(auto-fit, minmax(min(15rem, 100%), 1fr));
  gap: 1rem;
  margin-block-start: 1.25rem;
}

.way {
  display: grid;
  place-content: center;
  justify-items: center;
  gap: 0.75rem;
  min-height: 8.5rem;
  padding: 1rem;
  border: 2px solid var(--border);
  border-radius: 1rem;
  font: 1.3rem / 1.2 var(--font-heading);
  text-align: center;
}

.way:hover { border-color: var(--primary); background: var(--desk); }

.way small { color: var(--muted-foreground); font: 0.9rem var(--font-sans); }

.ways-out { display: flex; flex-wrap: wrap; justify-content: center; gap: 0.5rem; }
.ways-out button { margin-block: 1rem 0.5rem; }

.found {
  --leaf-size: 5.5rem;
  display: flex;
  flex-wrap: wrap;
  justify-content: center;
  gap: 1.25rem;
  margin: 1rem 0 0;
  padding: 0;
  list-style: none;
}

.found li { display: flex; flex-direction: column; align-items: center; width: 13rem; margin: 0; }
.found b { margin-block-start: 0.5rem; font: 700 1.3rem var(--font-heading); }
.found small { margin-block-start: 0.25rem; color: var(--muted-foreground); }

footer { display: flex; justify-content: center; gap: 0.5rem; margin-block-start: 1.25rem; }
