.by-hand { display: grid; grid-template-columns: minmax(0, 31rem); gap: 0.75rem }
select { max-width: 19rem; border-color: var(--border) }
