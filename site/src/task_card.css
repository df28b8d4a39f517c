.task { display: grid; align-content: space-between; gap: 0.625rem; padding: 0.875rem; color: inherit; text-decoration: none; overflow-wrap: anywhere }
.task:hover { border-color: var(--ring) }
.task h3 { margin: 0; font-size: 0.9375rem; line-height: 1.3 }
.task.dropped h3 { color: var(--muted-foreground); text-decoration: line-through }

.task q {
  display: -webkit-box;
  overflow: hidden;
  font-size: 0.8125rem;
  -webkit-box-orient: vertical;
  -webkit-line-clamp: 3;
}

.byline { justify-content: space-between; --gap: 0.375rem }
.worker { display: inline-flex; align-items: center; gap: 0.375rem; font-size: 0.8125rem; color: var(--muted-foreground); overflow-wrap: anywhere }
.worker :global(.avatar) { width: 1.5rem; height: 1.5rem; font-size: 0.625rem }

.gauge { display: grid; grid-template-columns: 1fr auto; gap: 0.3rem; --used: var(--spent) }
.gauge:is(.stopped, .asking) { --used: var(--drain) }
.gauge:is(.finished, .dropped) { --used: var(--input); --unused: var(--reserve) }
.gauge p { margin: 0; font-size: 0.8125rem; font-variant-numeric: tabular-nums; color: var(--muted-foreground) }

.track {
  position: relative;
  grid-column: 1 / -1;
  height: 0.4375rem;
  overflow: hidden;
  border-radius: 4px;
  background: var(--unused, var(--allotted));
  print-color-adjust: exact;
}

.track span { position: absolute; inset-block: 0; inset-inline-start: 0; transition: width 0.4s }
.used { background: var(--used) }
.notch { border-inline-end: 3px solid var(--card) }
