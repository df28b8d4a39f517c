ul { margin: 0; padding: 0; list-style: none }

.key, li {
  display: grid;
  grid-template: "title drained refilled net" / minmax(0, 2fr) minmax(0, 3fr) minmax(0, 3fr) 5rem;
  align-items: center;
  font-variant-numeric: tabular-nums;
}

li { border-block-start: 1px solid var(--border) }
li:hover { background: var(--muted) }
a { grid-area: title; padding-block: 0.375rem; color: inherit; text-decoration: none; overflow-wrap: anywhere }
a:hover { text-decoration: underline }

.drained { grid-area: drained; justify-content: end; --bar: var(--drain) }
.refilled { grid-area: refilled; --bar: var(--reserve) }
.net { grid-area: net; text-align: end }

.key { padding-block-end: 0.5rem; font-size: 0.8125rem; color: var(--muted-foreground) }
.key :is(.drained, .refilled) { display: flex; padding-inline: 0.5rem }

/* The padding leaves room for the label of the longest bar. */
li > div { display: flex; align-items: center; align-self: stretch; min-height: 2.625rem }
li > .drained { padding-inline-start: 4rem; border-inline-end: 1px solid var(--input) }
li > .refilled { padding-inline-end: 4rem }

.bar { position: relative; min-width: 2px; height: 1.375rem; background: var(--bar); print-color-adjust: exact }
.bar span { position: absolute; padding-inline: 0.375rem; font-size: 0.8125rem; line-height: 1.375rem; white-space: nowrap }
.drained .bar { border-radius: 4px 0 0 4px }
.drained .bar span { inset-inline-end: 100% }
.refilled .bar { border-radius: 0 4px 4px 0 }
.refilled .bar span { inset-inline-start: 100% }

@media (max-width: 44rem) {
  .key, li { grid-template: "title title title net" "drained drained refilled refilled" / 25% 25% 25% 25% }
  .key .net { display: none }
  li > div { min-height: 2rem; margin-block-end: 0.375rem }
}
