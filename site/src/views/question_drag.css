.frame {
  display: flex;
  flex: 1 1 auto;
  flex-direction: column;
  min-height: 0;
  container-type: inline-size;
}

.ghost-question {
  position: fixed;
  z-index: 10;
  translate: 0.75rem 0.75rem;
  padding: 0.3rem 0.75rem;
  border-radius: 0.6rem;
  background: var(--primary);
  color: var(--primary-foreground);
  box-shadow: 0 6px 16px rgb(0 0 0 / 25%);
  pointer-events: none;
}

.ghost-question small { display: block; color: inherit; }
