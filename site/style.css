@import "stet/look";

@palette { color: #d9a866; gray: warm }

:root {
  --roast: #261810;
  --latte: #d8c4aa;
  --crema: #e3bd85;
  --cream: #f9f4e8;
  --font-heading: "Iowan Old Style", "Palatino Linotype", Palatino, Georgia, "Liberation Serif", serif;
}

/* The page is a dark wooden table under a lamp. */
.cafe {
  background:
    repeating-linear-gradient(179deg, #0000 0 17px, #00000012 19px, #0000 23px 41px),
    repeating-linear-gradient(180.6deg, #0000 0 5px, #ffffff04 7px, #0000 11px),
    radial-gradient(circle at 62% 40%, #4d3120, var(--roast) 80%);
  color: var(--cream);
}

/* The paper is as large as fits beside the panel, and between the buttons and the hint. */
.cafe {
  display: grid;
  grid-template:
    "title actions" 2.25rem
    "title sheet" auto
    "controls sheet" 1fr
    / 17.5rem minmax(0, max(24rem, (100dvh - 8rem) * 4 / 3));
  gap: 0.6rem 2rem;
  place-content: center;
  min-height: 100dvh;
  padding: 0.9rem 1.5rem;
}

.cafe > header { grid-area: title; padding: 0.5rem 0 0.9rem }
.cafe > .controls { grid-area: controls }
.cafe > .actions { grid-area: actions; container-type: inline-size; flex-wrap: nowrap; gap: 0.15rem }
.cafe > .table { grid-area: sheet; position: sticky; top: 0.6rem; align-self: start }

h1 { margin: 0; font-size: 2.6rem; font-weight: 400; line-height: 1.05 }
h1 small { display: block; color: var(--crema); font-size: 1.25rem; font-style: italic; letter-spacing: 0 }
header p { margin: 0.7rem 0 0; color: var(--latte); font-size: 0.9rem }

.hint {
  margin: 0.75rem 0 0;
  color: var(--latte);
  font: italic 1.05rem/1.3 var(--font-heading);
  text-align: center;
}

.hint strong { color: var(--cream) }

/* Where the buttons don't fit, some words are left for screen readers and the icon stands alone. */
@container (max-width: 32rem) {
  .actions > button { padding-inline: 0.5rem }
  .actions > button > span { position: absolute; width: 1px; overflow: hidden; clip-path: inset(50%) }
}

@media (max-width: 44rem), (max-height: 40rem), (orientation: portrait) {
  .cafe > header { padding: 0 }
  h1 { font-size: 1.6rem }
  h1 small { display: inline }
  header p { display: none }
  .hint { min-height: 2lh; font-size: 0.95rem }
}

@media (max-width: 44rem), (orientation: portrait) {
  .cafe {
    grid-template: "title" "actions" "sheet" "controls" / minmax(0, 120dvh);
    align-content: start;
    padding: 0.6rem 0.7rem 1.5rem;
  }

  .cafe > .table { position: static }
}
