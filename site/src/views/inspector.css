.inspector { display: grid; grid-template-columns: minmax(0, 1fr); gap: 0.75rem }

header { display: flex; flex-wrap: wrap; gap: 0.25rem 1rem; align-items: baseline }
h2 { margin: 0; font-size: 1.15rem }
h2 :global(.tag) { margin-right: 0.35rem }
.facts { margin: 0; color: var(--muted-foreground); overflow-wrap: anywhere }

.cards { display: grid; grid-template-columns: repeat(auto-fill, minmax(min(22rem, 100%), 1fr)); gap: 0.75rem }
.cards:empty { display: none }
.hold { margin: 0; color: var(--tint) }
footer { display: flex; flex-wrap: wrap; gap: 0.5rem; margin-top: auto }
