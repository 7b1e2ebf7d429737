.masthead {
  display: flex;
  flex-wrap: wrap;
  align-items: center;
  gap: 0.5rem 1rem;
}

h1 { flex: 1; margin: 0; font-size: clamp(1.3rem, 2.4vw, 1.9rem); line-height: 1.15; }
.tools { display: flex; }

.seasons { background: color-mix(in oklab, var(--primary) 12%, var(--desk)); }
.seasons [aria-pressed="true"] { background: var(--primary); color: var(--primary-foreground); }
