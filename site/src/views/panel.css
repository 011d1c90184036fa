.panel {
  overflow: hidden;
  border: 1px solid var(--border);
  border-radius: 1rem;
  background: var(--card);
  box-shadow: 0 0 4rem #22d3c014;
}

header {
  display: flex;
  flex-wrap: wrap;
  gap: 0.5rem 2rem;
  align-items: center;
  justify-content: space-between;
  min-height: 3.5rem;
  padding: 0.5rem 1rem;
  border-bottom: 1px solid var(--border);
}

.totals { display: flex; flex-wrap: wrap; gap: 0 1.5rem; margin: 0; padding: 0; list-style: none }
.totals li { margin: 0; color: var(--muted-foreground) }
.totals b { color: var(--tint); font: 600 1.35rem var(--font-mono); text-shadow: 0 0 0.9rem var(--tint) }

.controls { display: flex; flex-wrap: wrap-reverse; gap: 0.5rem 1.5rem; align-items: center }
.tape-length { display: flex; gap: 0.5rem; align-items: center }
.tape-length input { width: 7.5rem }

.anchors { --tint: var(--clear) }
.advice, .too-few { --tint: var(--doubtful) }
.advice, .anchors {
  display: flex;
  gap: 0.6rem;
  align-items: center;
  margin: 0;
  padding: 0.6rem 1rem;
  background: color-mix(in srgb, var(--tint) 12%, transparent);
  color: var(--tint);
}

@media (width < 40rem) {
  .totals { flex: 1 0 100%; justify-content: space-between; gap: 0.5rem; font-size: 0.8rem; text-align: center }
  .totals b { display: block }
}
