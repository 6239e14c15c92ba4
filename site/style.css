@import "stet/look";

/* The chips are the color of this page, so everything round them is ink and paper. */
@palette { color: #2f5d50; gray: warm; buttons: ink }

:root {
  --font-heading: "Charis SIL", Charter, "Iowan Old Style", Georgia, "Liberation Serif", serif;
  --radius: 8px;
}

h1, h2, h3, .brand { font-family: var(--font-heading); }
h1 { font-size: 2.1rem; overflow-wrap: anywhere; }
h2 { font-size: 1.25rem; }
section > h2 { margin-block-end: 0.75rem; }
main.flow { display: flex; flex-direction: column; gap: 1.5rem; }
main.flow > * { margin-block: 0; }
figure { margin: 0; min-width: 0; }

.logo {
  width: 1.4rem;
  height: 1.4rem;
  border-radius: 50%;
  background: conic-gradient(#e5394f, #f2a900, #4cb140, #00a8c6, #4f63e8, #c445c9, #e5394f);
  mask: radial-gradient(transparent 27%, #000 30%);
}

.study-buttons { --gap: 0; flex-wrap: nowrap; }

/* A word of the language, wherever it's written. */
.term { font-family: var(--font-heading); font-size: 1.12em; font-weight: 700; overflow-wrap: anywhere; }
.gloss { color: var(--muted-foreground); overflow-wrap: anywhere; }

.swatch {
  display: inline-block;
  flex: none;
  width: 1.1rem;
  height: 1.4rem;
  border-radius: 4px;
  box-shadow: inset 0 0 0 1px #0002;
}

.wheel { display: block; width: 100%; }
.turn { display: flex; align-items: center; font-size: 0.9rem; }
.threshold { display: flex; align-items: center; gap: 0.6rem; font-size: 0.9rem; font-weight: 400; }
.threshold span { white-space: nowrap; font-variant-numeric: tabular-nums; }
.threshold input { width: 8rem; }

/* On a phone, a chart keeps a size that can be read and touched, and scrolls sideways. */
.chart-frame { overflow-x: auto; border-radius: 10px; }
.chart-frame > svg { min-width: 46rem; }

.legend {
  display: flex;
  flex-wrap: wrap;
  gap: 0.25rem 1.4rem;
  margin-block-start: 0.6rem;
  color: var(--muted-foreground);
  font-size: 0.85rem;
}

.legend > span { display: inline-flex; align-items: center; gap: 0.4rem; }
.key { width: 12px; height: 16px; border-radius: 3px; background: #12a594; }
.key.core { outline: 1.5px solid var(--foreground); outline-offset: 1px; }
.key.disputed { scale: 0.65; }
.key.outside { scale: 0.25; }
.key.unseen { width: 2px; margin-inline: 5px; background: #9a9a9a; rotate: 35deg; }

.pills { display: flex; flex-wrap: wrap; align-items: center; gap: 0.35rem; min-width: 0; }

.pill {
  max-width: 100%;
  padding-inline: 0.8rem;
  white-space: normal;
  background: var(--card);
  border: 1px solid var(--input);
  border-radius: 2rem;
}

.pill .swatch { width: 0.85rem; height: 0.85rem; border-radius: 50%; outline: 1px solid #fff; }
.pill.unanswered { background: none; border-style: dashed; }
.pill:is([aria-pressed="true"], [aria-current]) { color: var(--background); background: var(--foreground); }

a.term { color: inherit; text-decoration-color: var(--input); }
.key.lone { width: 12px; height: 12px; border-radius: 50%; }

.halves { display: grid; grid-template-columns: repeat(auto-fit, minmax(min(24rem, 100%), 1fr)); gap: 1.5rem 2.5rem; }
.key.dotted { background: none; border: 2px dotted var(--foreground); }
