.top-bar {
  position: sticky;
  top: 0;
  z-index: 2;
  display: grid;
  grid-template-columns: 1fr auto 1fr;
  align-items: center;
  gap: 0.3rem 1rem;
  min-height: 3.75rem;
  padding: 0.6rem clamp(1rem, 2.5vw, 2.5rem);
  border-bottom: 1px solid var(--border);
  background: var(--paper);
}

h1 { display: flex; align-items: center; gap: 0.5rem; margin: 0; font: 700 1.2rem/1.2 var(--font-letter) }

.tally { display: flex; align-items: center; gap: 0.75rem }
.tally p { margin: 0; font-weight: 600 }

.pips { display: flex; gap: 3px; width: 8rem; overflow: hidden }
.pips i { flex: 1; height: 0.5rem; border: 1px solid var(--ink); border-radius: 1rem; transition: background 0.3s }
.pips .tone-answered { background: var(--ink) }
.pips .tone-deferred { background: repeating-linear-gradient(120deg, var(--ink) 0 2px, var(--wash) 2px 5px) }

.warning-count { color: var(--ink); background: var(--wash) }
.actions { display: flex; justify-content: end; gap: 0.5rem }

@media (width < 60rem) {
  .top-bar { grid-template-columns: 1fr auto }
  .tally { grid-area: 2 / 1 / 3 / 3; font-size: 0.875rem }
  .pips { flex: 1; min-width: 2rem }
  h1 { font-size: 0.95rem }
}
