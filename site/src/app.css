.app {
  display: flex;
  flex-direction: column;
  gap: 0.75rem;
  max-width: 92rem;
  margin-inline: auto;
  padding: 1rem clamp(0.75rem, 2.5vw, 2rem);
}

/* A tab's focus ring is drawn inside it, so the space between tabs is their own padding. */
.screens { gap: 0; margin: 0; }
.screens :global([role="tab"]) { padding-inline: 0.6rem; }

.screen { margin: 0; padding: 0; }

@media screen {
  .paper-only { display: none; }
}

@media print {
  .app { display: block; padding: 0; }
  .screen-only, .screens, .app > :global(.masthead) { display: none; }
}
