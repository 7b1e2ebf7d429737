.app {
  max-width: 92rem;
  margin-inline: auto;
  padding: 1rem clamp(0.75rem, 2.5vw, 2rem) 1.5rem;
}

.masthead {
  display: flex;
  flex-wrap: wrap;
  align-items: center;
  justify-content: space-between;
  gap: 0.75rem 1.5rem;
  margin-block-end: 1rem;
}
