.search { display: grid; grid-template-columns: minmax(0, 1fr); gap: 0.6rem }
header { display: flex; flex-wrap: wrap; gap: 0.75rem; align-items: center; justify-content: space-between }
h2 { font-size: 1.15rem }
h2, p { margin: 0 }
.caution { color: var(--doubtful) }

.stops { margin: 0; padding: 0; list-style: none }
.stop {
  display: grid;
  grid-template-columns: 1.75rem minmax(5.5rem, max-content) 1fr minmax(0, 0.8fr);
  gap: 0.4rem 1rem;
  align-items: center;
  margin: 0;
  padding-block: 0.6rem;
  border-top: 1px solid var(--border);
  break-inside: avoid;
}

.order {
  border: 1px solid;
  border-radius: 50%;
  color: var(--tint);
  font: 600 0.75rem/1.65rem var(--font-mono);
  text-align: center;
}
.tape-mark { font: 600 1.15rem var(--font-mono); text-align: end; white-space: nowrap }
.target { display: flex; flex-wrap: wrap; gap: 0.25rem 0.75rem; align-items: center; overflow-wrap: anywhere }
.target button { color: var(--tint); text-decoration: underline }
.less-sure { flex-basis: 100%; color: var(--doubtful) }
.neighbors p { display: flex; gap: 0.5rem; align-items: center; color: var(--muted-foreground) }

@media screen and (width < 48rem) {
  .stop { grid-template-columns: 1.75rem 1fr }
  .tape-mark { text-align: start }
  .target, .neighbors { grid-column: 2 }
}
