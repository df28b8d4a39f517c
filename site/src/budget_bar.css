.budget { display: grid; gap: 0.625rem }
.spent { --part: var(--spent) }
.allotted { --part: var(--allotted) }
.reserve { --part: var(--reserve) }

dl { display: flex; flex-wrap: wrap; gap: 0.25rem 1.5rem; margin: 0 }
dt { display: flex; align-items: center; gap: 0.375rem; font-size: 0.8125rem; color: var(--muted-foreground) }
dt::before { content: ""; width: 0.5rem; height: 0.5rem; border-radius: 2px; background: var(--part) }
dd { margin: 0; font-weight: 600; font-variant-numeric: tabular-nums; white-space: nowrap }

.total { margin-inline-start: auto }
.total dt { justify-content: end }

.parts { display: flex; height: 0.5rem; overflow: hidden; border-radius: 4px; print-color-adjust: exact }
.parts span { background: var(--part); transition: width 0.4s }

.large dl { column-gap: clamp(0.75rem, 4vw, 3rem) }
.large dd { font-size: clamp(1.05rem, 3vw, 1.625rem); line-height: 1.25 }
.large .parts { height: 1rem }
