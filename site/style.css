@import "stet/look";

@palette { color: #3ee6c8; gray: cool }

:root {
  --font-mono: ui-monospace, "SF Mono", Menlo, Consolas, "DejaVu Sans Mono", monospace;
}

@media screen {
  :root {
    color-scheme: dark;
    --background: #030f16;
    --card: #071c25;
    --popover: #0b2631;
    --muted: #0b2631;
    --secondary: #10303c;
    --accent: #173c4a;
    --border: #173844;
    --muted-foreground: #93b4bd;
    --clear: #4ff0cf;
    --doubtful: #ffc75f;
    --missing: #ff8591;
    --extra: #b9a4ff;
    --unreadable: #a5b4bb;
  }
}

/* A row has the same color wherever it's shown. */
[data-standing=clear], [data-standing=chosen] { --tint: var(--clear) }
[data-standing=doubtful] { --tint: var(--doubtful) }
[data-standing=missing] { --tint: var(--missing) }
[data-standing=extra] { --tint: var(--extra) }
[data-standing=unreadable] { --tint: var(--unreadable) }

.app {
  display: grid;
  grid-template-columns: minmax(0, 1fr);
  gap: 1rem;
  max-width: 80rem;
  margin-inline: auto;
  padding: 1rem clamp(0.75rem, 2vw, 1.5rem) 4rem;
}

[role=tabpanel] { position: relative; margin: 0; padding: 0 }

.masthead, .masthead hgroup { display: flex; flex-wrap: wrap; gap: 0.25rem 1rem; align-items: center }
.masthead { justify-content: space-between; row-gap: 0.75rem }
.masthead h1 { display: flex; gap: 0.6rem; align-items: center; margin: 0; font-size: 1.4rem }
.masthead h1 svg { color: var(--clear); filter: drop-shadow(0 0 6px var(--clear)) }
.masthead .row { --gap: 0.25rem }
.masthead p { margin: 0 }

@media print {
  :root { color-scheme: light }
  .screen-only, [role=tablist] { display: none }
}
