.project {
  display: grid;
  grid-template-columns: minmax(0, 1fr);
  align-content: start;
  gap: 1.25rem;
  width: 100%;
  max-width: 75rem;
  margin-inline: auto;
  padding: 1rem clamp(1rem, 3vw, 2rem) 4rem;
}

header { display: flex; align-items: start; justify-content: space-between; gap: 1rem }
hgroup { min-width: 0; overflow-wrap: anywhere }

.back {
  display: flex;
  align-items: center;
  justify-self: start;
  gap: 0.25rem;
  margin-block-end: -0.875rem;
  font-size: 0.8125rem;
  color: var(--muted-foreground);
  text-decoration: none;
}

.unfunded-total { display: flex; flex-wrap: wrap; align-items: center; gap: 0.25rem 0.5rem; margin: -0.5rem 0 0 }
