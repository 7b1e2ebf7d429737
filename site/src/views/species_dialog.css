.species-dialog { width: 46rem; max-width: calc(100vw - 1.5rem); }

.pair {
  display: grid;
  grid-template-columns: repeat(auto-fit, minmax(min(16rem, 100%), 1fr));
  gap: 0.75rem;
}

.sketches {
  --leaf-size: 2rem;
  display: flex;
  flex-wrap: wrap;
  justify-content: space-between;
  gap: 0.15rem;
}

.sketches button { width: auto; padding: 0.35rem; border-radius: 0.5rem; line-height: 0; }

.sketches [aria-pressed="true"] {
  background: var(--desk);
  box-shadow: inset 0 0 0 2px var(--primary);
}

.recorded { display: grid; gap: 0.4rem; }
.recorded small { color: var(--muted-foreground); font-weight: 400; }
.trait { display: grid; grid-template-columns: 7.5rem 1fr; align-items: baseline; gap: 0.5rem; }
.trait b { font-weight: 500; overflow-wrap: anywhere; }
.trait div { display: flex; flex-wrap: wrap; gap: 0.25rem; }
