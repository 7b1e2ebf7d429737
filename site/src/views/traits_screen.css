.name { display: flex; align-items: center; gap: 0.4rem; font-weight: 600; white-space: nowrap; }
.name :global(svg) { opacity: 0.35; }
.name:hover { color: var(--primary-text); text-decoration: underline; }
.badge { margin-inline-start: 0.4rem; }
