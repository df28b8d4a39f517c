.welcome {
  display: grid;
  grid-template-columns: repeat(auto-fit, minmax(min(20rem, 100%), 1fr));
  align-content: center;
  align-items: center;
  gap: 3rem;
  max-width: 60rem;
  min-height: 100dvh;
  margin-inline: auto;
  padding: 2rem 1.25rem;
}

.sign {
  display: grid;
  place-items: center;
  width: 4.5rem;
  aspect-ratio: 1;
  background: var(--destructive-fill);
  color: var(--destructive-foreground);
  clip-path: polygon(29% 0, 71% 0, 100% 29%, 100% 71%, 71% 100%, 29% 100%, 0 71%, 0 29%);
}

.sign :global(svg) { width: 2.25rem; height: 2.25rem }
h1 { font-size: 2.75rem; line-height: 1.1 }
p { font-size: 1.2rem }
ol { display: grid; gap: 0.5rem; padding-inline-start: 1.25rem; color: var(--muted-foreground) }
