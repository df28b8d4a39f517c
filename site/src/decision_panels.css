.callout { border-color: transparent }
.callout h3 { display: flex; align-items: center; gap: 0.5rem; margin-block-end: 0.25rem }
.stop { background: var(--destructive-soft) }
.stop h3 { color: var(--destructive) }
.request { background: var(--warning-soft); overflow-wrap: anywhere }
.request h3 { color: var(--warning) }
.held p { margin: 0 }
.link { align-self: start; justify-self: start }

/* The button's margin lines it up with the field, below the field's label. */
.send { display: grid; grid-template-columns: minmax(0, 1fr) auto; align-items: start; gap: 0.75rem }
.send > button { margin-block-start: calc(1lh + 0.375rem) }
