.welcome { grid-column: 2 / -1; max-width: 50rem; padding-top: 1.75rem }

h2 { margin: 0; font: 400 clamp(1.7rem, 3.4vw, 3rem) / 1.1 var(--font-letter); letter-spacing: -0.015em }
h2 em { color: var(--primary-text) }
h3 { margin: 0 0 0.6rem; font-size: 0.9375rem }

.pitch { max-width: 36rem; margin: 1rem 0 0; font-size: 1.0625rem; color: var(--muted-foreground) }

.specimens { display: grid; grid-template-columns: auto minmax(6rem, 1fr) auto; row-gap: 0.7rem; max-width: 38rem; margin: 2rem 0 2.4rem }
.specimen { display: contents }
.specimen span {
  padding: 0.4rem 0.8rem;
  border: 1px solid color-mix(in oklab, var(--ink) 45%, var(--paper));
  border-radius: 6px;
  font: 1.0625rem/1.3 var(--font-letter);
  background: var(--wash);
}
.specimen b { align-content: end; height: 50%; border-bottom: 2px solid; font-size: 0.75rem; line-height: 1.3; text-align: center; color: var(--ink) }
.specimen.tone-deferred b { border-bottom-style: dashed }
.specimen.tone-open b { border-bottom-style: dotted }

.examples { display: grid; grid-template-columns: repeat(auto-fit, minmax(11.5rem, 1fr)); gap: 0.6rem }
.examples button {
  display: grid;
  align-content: start;
  justify-content: stretch;
  gap: 0.2rem;
  padding: 0.8rem 1rem;
  border: 1px solid var(--border);
  border-radius: 10px;
  background: var(--paper);
  box-shadow: var(--lift);
}
.examples button:hover { border-color: var(--primary-text) }
.examples strong { display: flex; align-items: center; justify-content: space-between }
.examples small { color: var(--muted-foreground) }

.privacy { display: flex; align-items: center; gap: 0.4rem; margin: 1.25rem 0 0; font-size: 0.8125rem; color: var(--muted-foreground) }

@media (width < 60rem) {
  .welcome { grid-column: 1; padding-top: 0 }
}
