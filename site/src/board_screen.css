.tools { flex-wrap: nowrap; margin-block-end: 1rem; --gap: 1rem }
.tools input[type=search] { flex: 0 1 16rem; min-width: 0 }
.tools :is(label, button) { flex: none }

.lanes { display: grid; grid-template-columns: repeat(4, minmax(0, 1fr)); gap: 0.875rem }

.lane {
  display: grid;
  align-content: start;
  gap: 0.625rem;
  padding: 0.75rem;
  border-radius: calc(var(--radius) + 4px);
  background: var(--secondary);
}

.lane h2 { padding-inline: 0.25rem; font-size: 0.875rem }
.lane h2 span { margin-inline-start: 0.25rem; font-weight: 400; color: var(--muted-foreground) }
.lane > p { padding: 0.25rem; font-size: 0.8125rem }
.lane-stopped:not(.vacant) { background: var(--destructive-soft) }
.lane-stopped:not(.vacant) h2 { color: var(--destructive) }

@media (max-width: 60rem) {
  .lanes { grid-template-columns: repeat(2, minmax(0, 1fr)) }
}

/* On a phone, what's waiting for someone comes first. */
@media (max-width: 36rem) {
  .lanes { grid-template-columns: minmax(0, 1fr) }
  .lane-stopped:not(.vacant) { order: -1 }
}
