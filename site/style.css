@import "stet/look";

@palette { color: #0f6b63; gray: warm }

/* What the screens share. Each screen's own rules are in a sheet beside its code. */
:root {
  --radius: 10px;
  --font-heading: "Iowan Old Style", "Palatino Linotype", Palatino, Georgia, "Liberation Serif", serif;
  --paper: light-dark(#f7f4ed, #151413);
  --fluent: light-dark(#0f7a6c, #4fd1bd);
  --good: light-dark(#2f6cb3, #86b7f3);
  --basic: light-dark(#a8590a, #f2b25c);
}

:root:has(:modal) { overflow: hidden }
body { background: var(--paper) }
h1 { font-size: 2rem }
.brand { font-family: var(--font-heading); font-size: 1.15rem }
.to-tell { min-width: 1.2rem; padding-inline: 0.3rem; border-radius: 1rem; background: #c42b1c; color: white; font-weight: 600; text-align: center }
main.flow { max-width: 76rem }
main.flow section > * { margin-block: 0 }
h2 { font-family: var(--font-heading); font-size: 1.3rem }

.field > :is(label, span):first-child { display: block; margin-bottom: 0.375rem }
.field > small { display: block; margin-top: 0.375rem }
.field > input { width: 100% }
.pairs { display: grid; grid-template-columns: 1fr 1fr; gap: 0.75rem }
.pairs select { min-width: 0; width: 100% }
[role="option"]:has(bdi) { display: flex; justify-content: space-between; gap: 1rem }

.level-basic { --level: var(--basic) }
.level-good { --level: var(--good) }
.level-fluent { --level: var(--fluent) }
.level { display: inline-flex; align-items: baseline; gap: 0.35em; color: var(--level); font-weight: 600; white-space: nowrap }
.bars { display: inline-flex; align-items: end; gap: 0.12em }
.bars i { width: 0.22em; height: 0.35em; border-radius: 1px; background: currentColor }
.bars i:nth-child(2) { height: 0.58em }
.bars i:nth-child(3) { height: 0.8em }
.level-basic > .bars i:nth-child(n + 2), .level-good > .bars i:nth-child(3) { opacity: 0.22 }

.two-lines { display: grid; justify-items: start; line-height: 1.35 }
.two-lines small { color: var(--muted-foreground) }
.toolbar { justify-content: space-between }
.toolbar > label { width: auto }
