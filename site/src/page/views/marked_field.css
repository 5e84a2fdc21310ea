.marked-field { position: relative; flex: 1; min-height: 12rem }

/* The two layers have to wrap alike, so nothing here may change the width of any text. */
.backdrop, textarea {
  margin: 0;
  padding: 1.25rem 1.5rem;
  border: 0;
  font: 1.0625rem/1.95 var(--font-letter);
  font-kerning: none;
  font-variant-ligatures: none;
  letter-spacing: normal;
  white-space: pre-wrap;
  overflow-wrap: anywhere;
  text-wrap-style: auto;
}

/* A last, empty line would otherwise have no height. */
.backdrop::after { content: "\200b" }

textarea {
  position: absolute;
  inset: 0;
  width: 100%;
  height: 100%;
  max-height: none;
  field-sizing: fixed;
  overflow: hidden;
  resize: none;
  outline: 0;
  box-shadow: none;
  background: none;
  color: transparent;
  caret-color: var(--foreground);
}
textarea::selection { color: transparent; background: #4a7dd955 }

mark {
  position: relative;
  padding-block: 0.12em;
  border-radius: 3px;
  color: inherit;
  background: var(--wash);
  box-decoration-break: clone;
  transition: background 0.3s;
}
mark.tone-deferred { border-bottom: 1.5px dashed var(--ink) }
mark.tone-quoted { background: none; color: var(--muted-foreground) }

mark:not([data-numbers=""])::before {
  content: attr(data-numbers);
  position: absolute;
  top: -0.65rem;
  left: -0.55rem;
  padding: 0 0.28rem;
  border-radius: 1rem;
  font: 700 0.625rem/0.9rem var(--font-sans);
  white-space: nowrap;
  color: var(--paper);
  background: var(--ink);
}

u { text-underline-offset: 0.25em; text-decoration-skip-ink: none }
u.tone-supplied { text-decoration: underline dotted 2px var(--primary-text) }
u.tone-wrong { text-decoration: underline wavy 1.5px; color: var(--ink); background: var(--wash) }

@media (forced-colors: active) {
  .backdrop { visibility: hidden }
}
