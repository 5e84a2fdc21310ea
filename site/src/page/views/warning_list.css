.slip {
  display: flex;
  flex-wrap: wrap;
  align-items: center;
  gap: 0.4rem 0.6rem;
  margin: 0 0.6rem 0.6rem;
  padding: 0.6rem 0.75rem;
  border-radius: 6px;
  font-size: 0.875rem;
  color: var(--ink);
  background: var(--wash);
}

p { flex: 1 1 11rem; margin: 0; color: var(--foreground); overflow-wrap: anywhere }
