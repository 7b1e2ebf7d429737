.print-bar, .also-for, .unrecorded, .alike, .handout { max-width: 56rem; margin-inline: auto; }

.print-bar {
  display: flex;
  flex-wrap: wrap;
  align-items: center;
  justify-content: space-between;
  gap: 0.5rem;
  margin-block-end: 0.75rem;
}

.print-bar p { margin: 0; color: var(--muted-foreground); }
.also-for, .unrecorded, .alike { margin-block: 0 0.75rem; }

.unrecorded { overflow-wrap: anywhere; }

.also-for { display: flex; flex-flow: row wrap; gap: 0.35rem 1.25rem; }
.tick { display: flex; align-items: center; gap: 0.5rem; }
.tick label { flex: none; }
.tick small { margin: 0; color: var(--muted-foreground); overflow-wrap: anywhere; }

/* The handout is ink on paper, even when the page is dark. */
.handout {
  color-scheme: light;
  color: #1f1d18;
  font: 0.98rem / 1.3 var(--font-heading);
  overflow-wrap: anywhere;
}

.handout :is(p, h2, h3, ul, li) { margin: 0; }
.handout small { color: #5d594e; font-size: 0.85em; }

.handout header {
  margin-block-end: 1.1rem;
  padding-block-end: 0.8rem;
  border-block-end: 3px double currentColor;
  text-align: center;
}

.handout h2 { margin-block-end: 0.3rem; color: inherit; font-size: 2rem; }
.season { font-size: 0.8rem; letter-spacing: 0.18em; text-transform: uppercase; }

.couplets { columns: 19rem; column-gap: 2.25rem; column-rule: 1px solid #dcd8cb; }
.couplet { padding-block-end: 0.65rem; break-inside: avoid; }
.choice { display: flex; align-items: last baseline; gap: 0.3rem; }
.label { flex: none; align-self: start; width: 1.9rem; white-space: nowrap; }

.wording { display: flex; flex: 1; align-items: last baseline; gap: 0.3rem; }
.wording::after { content: ""; flex: 1 0 1rem; border-block-end: 1px dotted #8b8676; }

.destination { --leaf-size: 1.1rem; max-width: 55%; text-align: end; }

.destination :global(.leaf) {
  margin-inline: 0.25rem 0.1rem;
  margin-block: -0.3rem;
  vertical-align: 0.1rem;
}

.tip { display: block; padding-inline-start: 2.2rem; font-style: italic; }
.backup { padding-inline-start: 2.2rem; font-size: 0.92em; }

.handout h3 {
  margin-block: 0.6rem;
  padding-block-start: 0.7rem;
  border-block-start: 1px solid currentColor;
  color: inherit;
  font-size: 1.15rem;
  break-after: avoid;
}

.index {
  --leaf-size: 2rem;
  columns: 14rem;
  column-gap: 1.25rem;
  padding: 0;
  font-size: 0.92em;
  list-style: none;
}

.index li { display: flex; gap: 0.5rem; padding-block-end: 0.5rem; break-inside: avoid; }
.index small { display: block; }

@media screen {
  .handout {
    padding: clamp(1rem, 4vw, 3rem);
    border-radius: 0.2rem;
    background: #fffefa;
    box-shadow: 0 2px 18px rgb(40 30 5 / 16%);
  }
}

@media print {
  .print-bar, .also-for, .unrecorded, .alike { display: none; }
  .handout { max-width: none; font-size: 10.5pt; }
}
