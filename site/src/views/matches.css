.matches { display: flex; gap: 1rem 1.5rem; align-items: start }
.subject { flex: 1; min-width: 0; outline: none }

.queue { display: flex; flex-direction: column; gap: 0.25rem; min-width: 12rem; max-height: 24rem; overflow: auto }
.queue button {
  display: flex;
  flex: none;
  gap: 0.75rem;
  align-items: center;
  justify-content: space-between;
  padding: 0.5rem 0.75rem;
  border: 1px solid transparent;
  border-radius: 0.6rem;
  color: var(--muted-foreground);
  outline-offset: -2px;
}
.queue button:hover { background: var(--card) }
.queue button[aria-current=true] { border-color: var(--tint); background: var(--card); color: var(--foreground) }

@media (width < 48rem) {
  .matches { flex-direction: column; align-items: stretch }
  .queue { flex-direction: row }
}
