.controls {
  display: grid;
  gap: 1.15rem;
  align-content: start;
}

fieldset {
  display: grid;
  grid-auto-flow: column;
  grid-auto-columns: 1fr;
  grid-template-columns: none;
  gap: 0.3rem;
  margin: 0;
  padding: 0;
  border: 0;
}

legend,
.size {
  padding: 0;
  color: var(--latte);
  font: italic 1rem var(--font-heading);
}

legend { margin-bottom: 0.4rem }

.size {
  display: flex;
  gap: 1rem;
  align-items: center;
}

.size input { flex: 1; accent-color: var(--crema) }

.choice {
  position: relative;
  display: flex;
  flex-direction: column;
  gap: 0.3rem;
  align-items: center;
  margin: 0;
  padding: 0.6rem 0;
  border-radius: var(--radius);
  background: #ffffff0d;
  font-size: 0.82rem;
  transition: background 120ms;
}

.choice:hover { background: #ffffff1f }
.choice:has(:checked) { background: var(--crema); color: var(--roast) }
.choice:has(:focus-visible) { outline: 2px solid var(--cream); outline-offset: 2px }

/* A high-contrast theme drops the tiles' colors, so the chosen one is filled with the theme's own.
   Left to adjust it, the browser would put a plate behind the label that hides the words. */
@media (forced-colors: active) {
  .choice:has(:checked) {
    forced-color-adjust: none;
    background: Highlight;
    color: HighlightText;
    outline-color: CanvasText;
  }
}

/* Wax, Scraper and Wax margin share a lower row, under the four tools that pour. */
.tools { grid-auto-flow: row; grid-template-columns: repeat(12, minmax(0, 1fr)) }
.tools .choice { grid-column: span 3 }

.tools .choice:nth-of-type(n + 5) {
  grid-column: span 4;
  flex-direction: row;
  justify-content: center;
  min-height: 2.8rem;
  padding: 0;
}

.tools .choice:nth-of-type(n + 5) svg { width: 1.7rem; height: 1.7rem }

/* This acts at once and is never chosen, so it has an outline in place of a tile. */
.margin {
  display: flex;
  grid-column: span 4;
  gap: 0.3rem;
  align-items: center;
  justify-content: center;
  padding: 0 0.4rem;
  border: 1px solid #ffffff38;
  border-radius: var(--radius);
  font-size: 0.82rem;
  line-height: 1.1;
  text-align: start;
}

.margin:hover { background: #ffffff1f }
.margin :global(svg) { flex: none; width: 1.6rem; height: 1.6rem; stroke-width: 1.4 }

/* The radio button covers its whole tile, unseen. */
.choice input {
  position: absolute;
  inset: 0;
  width: 100%;
  height: 100%;
  margin: 0;
  opacity: 0;
  cursor: pointer;
}

svg {
  width: 2rem;
  height: 2rem;
  fill: none;
  stroke: currentColor;
  stroke-width: 1.6;
  stroke-linecap: round;
  stroke-linejoin: round;
}

.cup {
  width: 2rem;
  height: 2rem;
  border: 3px solid var(--cream);
  border-radius: 50%;
  box-shadow: inset 1px 2px 3px #0005, 0 1px 2px #0006;
}

.cup-water { background: #d5e2e2 }
.cup-weak { background: #d9b57e }
.cup-filter { background: #9c6533 }
.cup-espresso { background: #40230f }

.reading {
  display: grid;
  gap: 0.3rem;
  margin: 0;
  font-size: 0.9rem;
  font-variant-numeric: tabular-nums;
}

/* Each figure is set like a price on a menu, after a row of dots. */
.reading div { display: flex; gap: 0.5rem; align-items: baseline }
.reading div::after { content: ""; flex: 1; border-bottom: 1px dotted #fff4 }
.reading dt { color: var(--latte) }
.reading dd { order: 1; margin: 0 }

/* On a phone the panel is under the paper, and closes up so that Drying shows along with it. */
@media (max-width: 44rem) {
  .controls { gap: 0.35rem }
  legend { margin-bottom: 0.15rem }
  .choice:has(svg, .cup) { gap: 0.1rem; padding: 0.3rem 0 0.2rem }
  svg, .cup { width: 1.7rem; height: 1.7rem }
  .reading { margin-top: 0.5rem }
}
