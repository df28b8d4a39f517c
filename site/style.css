@import "stet/look";

@palette { color: #2f55a4; gray: warm }

/* Each kind of hour has one color, wherever it's drawn. */
:root {
  --spent: light-dark(#27447f, #7fa3ec);
  --allotted: light-dark(#b9cbee, #3a4c73);
  --reserve: light-dark(#2f9e6e, #46c08c);
  --drain: light-dark(#d6452f, #f0715c);
}

.brand svg { background: var(--destructive-fill); color: var(--destructive-foreground) }
.me { display: flex; align-items: center; gap: 0.5rem; color: inherit; text-decoration: none }
.field { display: grid; gap: 0.375rem; align-content: start }
.field-pair { display: grid; grid-template-columns: repeat(2, minmax(0, 1fr)); align-items: start; gap: 1rem }
.written { white-space: pre-line; overflow-wrap: anywhere }

.two-columns {
  display: grid;
  grid-template-columns: repeat(auto-fit, minmax(min(26rem, 100%), 1fr));
  align-items: start;
  gap: 1.5rem;
}

.stats { grid-template-columns: repeat(auto-fit, minmax(5.5rem, 1fr)); gap: 0.75rem 1rem }
.stats dd { font-size: 1.125rem }
.members > li { column-gap: 0.75rem }
.members small { white-space: normal }
.list > li > div, dialog { overflow-wrap: anywhere }

.sign-in { width: 100%; max-width: 24rem; margin-inline: auto }
.signed-out { visibility: hidden }
.sign-in-again { width: 26rem; border: 0; background: none; box-shadow: none }
.sign-in-again[open] { display: grid; gap: 1rem }
.sign-in-again > .row { order: -1 }
.sign-in-again::backdrop { background: var(--background) }
fieldset[name=code] { display: contents }
