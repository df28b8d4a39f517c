.cards {
  display: grid;
  grid-template-columns: repeat(auto-fill, minmax(min(21rem, 100%), 1fr));
  gap: 1rem;
}

.project-card { color: inherit; text-decoration: none; overflow-wrap: anywhere }
.project-card h3 { margin: 0; font-size: 1.0625rem }
.project-card:hover { border-color: var(--ring) }
.invitation { padding-block: 0.75rem; background: var(--selected); overflow-wrap: anywhere }
section { border-block-start: 1px solid var(--border) }
