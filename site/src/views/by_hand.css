.by-hand { display: grid; grid-template-columns: repeat(auto-fill, minmax(min(22rem, 100%), 1fr)); gap: 0.75rem }
select { grid-column: 1 / -1; max-width: 19rem; border-color: var(--border) }
