.lists {
  --code-min-height: 13rem;
  --code-max-height: 26rem;
  display: grid;
  grid-template-columns: repeat(auto-fit, minmax(min(100%, max(20rem, 40%)), 1fr));
  gap: 0.75rem 1.5rem;
}

.help, footer { grid-column: 1 / -1 }
.help { color: var(--muted-foreground) }
.help b { color: var(--foreground) }

header { display: flex; align-items: baseline; justify-content: space-between; margin-bottom: 0.4rem }
h2 { font-size: 1rem }
h2, p { margin: 0 }
.problems { max-height: 9rem; overflow: auto; margin: 0.5rem 0 0; padding: 0; color: var(--doubtful); list-style: none }
