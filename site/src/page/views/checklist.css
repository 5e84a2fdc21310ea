.checklist { anchor-name: --checklist; outline: 0 }
ol { display: grid; grid-template-columns: minmax(0, 1fr); gap: 0.6rem; margin: 0; padding: 0; list-style: none }

.reading { width: 100%; margin-bottom: 0.6rem }

.nothing {
  padding: 1.5rem 1rem;
  border: 1px dashed var(--input);
  border-radius: 10px;
  text-align: center;
  color: var(--muted-foreground);
}

.footnote { margin: 0.75rem 0 0; font-size: 0.8125rem; color: var(--muted-foreground) }

.aside { display: flex; align-items: center; gap: 0.5rem; padding-left: 0.85rem; font-size: 0.875rem; color: var(--muted-foreground) }
.aside s { flex: 1; min-width: 0; overflow-wrap: anywhere }
.more { margin-top: 0.6rem }
