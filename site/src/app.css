main {
  display: grid;
  grid-template-columns: minmax(0, 1fr);
  gap: 0.85rem;
  max-width: 78rem;
  margin: 0 auto;
  padding: 1rem 1.5rem 3rem;
  color: inherit;
  background: none;
}

header {
  display: flex;
  flex-wrap: wrap;
  align-items: center;
  justify-content: space-between;
  gap: 0.6rem;
}

h1 { font-size: 2rem; font-weight: 600; line-height: 1.1 }

.pair { display: grid; grid-template-columns: minmax(0, 1fr) 17.5rem; gap: 0.85rem 1.1rem }

@media (max-width: 52rem) {
  main { gap: 0.6rem; padding: 0.75rem 0.75rem 2rem }
  h1 { font-size: 1.55rem }
  .pair { grid-template-columns: minmax(0, 1fr); gap: 0.6rem }
}
