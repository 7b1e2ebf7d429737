@import "stet/look";

@palette { color: #2f6b45; gray: warm }

/* Each season has its own color. */
:root:has(.season-spring) { @palette { color: #b0487a; gray: warm } }
:root:has(.season-autumn) { @palette { color: #b4541b; gray: warm } }
:root:has(.season-winter) { @palette { color: #3a6491; gray: cool } }

:root {
  --font-heading: "Iowan Old Style", "Palatino Linotype", Palatino, Georgia, "Liberation Serif", serif;
  --radius: 0.6rem;
  --paper: light-dark(#fffefa, var(--card));
  --desk: light-dark(color-mix(in oklab, var(--primary) 5%, #f8f4e9), var(--background));
  --good: light-dark(#22683f, #7fd3a0);
  --caution: light-dark(#8a5a00, #ecc069);
  --bad: light-dark(#ac3320, #f59a89);
}

:root:has(.season-winter) { --desk: light-dark(#e8edf2, var(--background)); }

@media screen {
  html, body { background: var(--desk); }
}

h2, h3 { font-family: var(--font-heading); }

.sheet-of-paper {
  background: var(--paper);
  border: 1px solid var(--border);
  border-radius: 0.9rem;
  box-shadow: 0 1px 2px rgb(60 45 10 / 6%), 0 8px 24px -16px rgb(60 45 10 / 25%);
}

[data-status] { --tone: var(--muted-foreground); }
[data-status="finished"] { --tone: var(--good); }
[data-status="lookalikes"] { --tone: var(--caution); }
[data-status="dead_end"], [data-status="out_of_season"] { --tone: var(--bad); }

/* The screens that have a table. */
.page-of-notes {
  --background: var(--paper);
  display: grid;
  grid-template-columns: minmax(0, 1fr);
  gap: 0.75rem;
  padding: 1rem 1.25rem;
}

.page-of-notes > header {
  display: flex;
  flex-wrap: wrap;
  align-items: center;
  gap: 0.5rem 0.75rem;
  margin: 0;
}

.page-of-notes > header p { flex: 1 1 20rem; margin: 0; color: var(--muted-foreground); }

.form-buttons .danger { margin-inline-end: auto; }

.toggle {
  height: auto;
  min-height: 1.7rem;
  padding: 0 0.65rem;
  border: 1px solid var(--border);
  border-radius: 1rem;
  background: none;
  color: var(--muted-foreground);
  font-size: 0.85rem;
  font-weight: 400;
}

.toggle[aria-pressed="true"] {
  border-color: var(--primary);
  background: var(--primary);
  color: var(--primary-foreground);
}
