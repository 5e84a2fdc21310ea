.request {
  padding: 0.5rem 0.85rem 0.75rem;
  border: 1px solid color-mix(in oklab, var(--ink) 45%, var(--paper));
  border-radius: 10px;
  background: var(--paper);
  box-shadow: var(--lift);
  overflow-wrap: anywhere;
  transition: border-color 0.3s;
}

header { display: flex; align-items: center; gap: 0.45rem; min-height: 1.9rem }

.verdict { display: flex; align-items: center; gap: 0.25rem; font-size: 0.8125rem; white-space: nowrap; color: var(--ink) }

h3 { margin: 0.15rem 0; font: 1.0625rem/1.3 var(--font-letter); letter-spacing: 0; text-wrap: wrap }
h3::first-letter { text-transform: uppercase }

.kind { margin: 0.1rem 0 0; font-size: 0.6875rem; font-weight: 600; letter-spacing: 0.06em; text-transform: uppercase; color: var(--muted-foreground) }

.need { margin: 0; font-size: 0.8125rem; color: var(--muted-foreground) }

.things { display: flex; flex-wrap: wrap; gap: 0.3rem; margin: 0.4rem 0 0; padding: 0; list-style: none; font-size: 0.8125rem }
.things li { margin: 0; padding: 0.05rem 0.5rem; border: 1px solid var(--ink); border-radius: 0.75rem }
.things b { color: var(--ink) }

blockquote {
  margin: 0.45rem 0 0;
  padding: 0.3rem 0.55rem;
  border: 0;
  border-radius: 5px;
  font: 0.9375rem/1.3 var(--font-letter);
  color: var(--foreground);
  background: var(--wash);
}

.tools { display: flex; margin-inline: auto -0.45rem }
