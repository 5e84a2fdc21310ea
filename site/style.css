@import "stet/look";

@palette { color: #2c4f8f; gray: warm; buttons: ink }

:root {
  --font-letter: Charter, "Iowan Old Style", Georgia, "Liberation Serif", serif;
  --desk: light-dark(#f4f0e8, #171614);
  --paper: light-dark(#fffefb, #23211e);
  --lift: 0 1px 2px #3b2f1a10, 0 6px 18px -8px #3b2f1a24;
  scroll-padding-top: 6rem;
}

html, body { background: var(--desk) }

/* A status has the same colours wherever it shows. */
.tone-open { --ink: light-dark(#b23c2a, #f79a89); --wash: light-dark(#fde3dc, #4b2923) }
.tone-deferred { --ink: light-dark(#8a5d00, #e8be5c); --wash: light-dark(#fcefc2, #453817) }
.tone-answered { --ink: light-dark(#1d7049, #76d0a0); --wash: light-dark(#d9f1e1, #1d3f2e) }
.tone-wrong { --ink: light-dark(#b3122f, #ffa3b1); --wash: light-dark(#ffe4e8, #521c26) }

.desk {
  position: relative;
  display: grid;
  grid-template-columns: minmax(0, 1fr) minmax(17rem, 0.78fr) minmax(0, 1fr);
  align-items: start;
  gap: 1.5rem clamp(2rem, 4vw, 4rem);
  max-width: 100rem;
  margin: 0 auto;
  padding: 1.25rem clamp(1rem, 2.5vw, 2.5rem) 3rem;
}

.desk > section > h2 {
  margin: 0 0 0.6rem;
  font: 600 0.75rem/1.5 var(--font-sans);
  letter-spacing: 0.07em;
  text-transform: uppercase;
  color: var(--muted-foreground);
}

.numeral {
  display: inline-grid;
  place-items: center;
  flex: none;
  min-width: 1.3rem;
  height: 1.3rem;
  border-radius: 1rem;
  font: 700 0.75rem/1 var(--font-sans);
  color: var(--paper);
  background: var(--ink);
  transition: background 0.3s;
}

@media (width < 60rem) {
  .desk { grid-template-columns: minmax(0, 1fr); max-width: 44rem }
}

/* A menu whose items are whole sentences. */
.sentences { max-width: min(26rem, 90vw) }
.sentences button { height: auto; padding-block: 0.4rem; white-space: normal; text-align: start; overflow-wrap: anywhere }
