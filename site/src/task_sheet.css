.task-sheet { width: min(32rem, 100vw); max-width: 100vw }
header { display: flex; align-items: start; gap: 0.25rem }
h2 { flex: 1; font-size: 1.375rem; overflow-wrap: anywhere }
