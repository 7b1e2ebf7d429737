.name {
  --leaf-size: 1.75rem;
  display: flex;
  align-items: center;
  gap: 0.5rem;
  text-align: start;
  white-space: nowrap;
}

.name b { font-weight: 600; }
.name:hover b { color: var(--primary-text); text-decoration: underline; }
.name i { display: block; font-size: 0.8rem; }

i { color: var(--muted-foreground); }

mark {
  padding: 0.05rem 0.3rem;
  border-radius: 0.3rem;
  box-decoration-break: clone;
  background: color-mix(in oklab, var(--caution) 14%, transparent);
  color: var(--caution);
}

.states { width: max-content; max-width: 7.5rem; min-height: 1.75rem; text-align: start; }
.states:hover { text-decoration: underline dotted; }

@media screen and (width >= 60rem) {
  .matrix { max-height: max(20rem, 100dvh - 17.5rem); }
}
