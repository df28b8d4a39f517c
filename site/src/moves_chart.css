.plan { --bar: var(--allotted) }
.drain { --bar: var(--drain) }
.refill { --bar: var(--reserve) }

.legend { display: flex; align-items: center; gap: 0.375rem; margin-inline-end: 0.5rem; font-size: 0.8125rem; color: var(--muted-foreground) }
.legend::before { content: ""; width: 0.5rem; height: 0.5rem; border-radius: 2px; background: var(--bar) }

.moves { display: flex; gap: 0.5rem; font-size: 0.75rem; font-variant-numeric: tabular-nums; --plot: 13rem }

.axis {
  display: flex;
  flex-direction: column;
  justify-content: space-between;
  height: calc(var(--plot) + 1lh);
  margin-block-start: calc(1.5rem - 0.5lh);
  color: var(--muted-foreground);
  text-align: end;
  white-space: nowrap;
}

/* A reversed row begins scrolled to its end, where the latest steps are. */
.steps { display: flex; flex: 1; flex-direction: row-reverse; overflow-x: auto }
ol { display: flex; flex: 1 0 auto; margin: 0; padding: 0; list-style: none }
li { flex: 1 0 auto; width: 4.75rem; max-width: 16rem; padding-block: 1.5rem 0.25rem; text-align: center; outline-offset: -2px }
li:hover { background: var(--muted) }
.level { display: block; padding-block-start: 0.375rem }
li p { margin: 0; padding: 0 0.25rem; overflow: hidden; text-overflow: ellipsis; white-space: nowrap }
li small { font-size: inherit; color: var(--muted-foreground) }

.plot { display: flex; flex-direction: column; justify-content: end; height: var(--plot); border-block-end: 1px solid var(--input); print-color-adjust: exact }
.plot span { flex: none; margin-inline: 3px }
.bar { min-height: 2px; border-radius: 3px; background: var(--bar) }
.below { background: var(--secondary) }
