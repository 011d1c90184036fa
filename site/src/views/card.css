.candidate {
  display: flex;
  flex-direction: column;
  gap: 0.65rem;
  padding: 0.9rem 1rem;
  border: 1px solid color-mix(in srgb, var(--tint) 25%, var(--border));
  border-radius: 0.75rem;
  background: var(--card);
}

header { display: flex; gap: 0.75rem; align-items: center }
header div { flex: 1; min-width: 0; overflow-wrap: anywhere; line-height: 1.25 }
h3 { margin: 0; font-size: 0.95rem }
small, dt, .score { color: var(--muted-foreground) }
.score { margin: 0; font: 0.75rem var(--font-mono); white-space: nowrap }
.score b { color: var(--tint); font-size: 1.5rem }

dl { display: grid; grid-template-columns: auto 1fr 5rem; gap: 0.3rem 0.9rem; align-items: center; margin: 0 }
dt, dd { margin: 0 }
.points { position: relative; border-radius: 0.25rem; background: #ffffff0d; font: 0.75rem/1.6 var(--font-mono); text-align: center }
.bar { position: absolute; inset: 0 auto 0 0; border-radius: inherit; background: var(--tint); opacity: 0.28 }

.tag {
  display: inline-block;
  flex: none;
  padding: 0.1em 0.5em 0.1em 0.45em;
  border: 1px solid color-mix(in srgb, var(--tint) 60%, transparent);
  border-radius: 0.9em 0.3em 0.3em 0.9em;
  background: color-mix(in srgb, var(--tint) 10%, transparent);
  color: var(--tint);
  font: 600 1.1em/1.4 var(--font-mono);
  white-space: nowrap;
}
.tag::before {
  content: "";
  display: inline-block;
  width: 0.4em;
  height: 0.4em;
  margin-right: 0.4em;
  border: 1px solid;
  border-radius: 50%;
  vertical-align: 0.15em;
}
.overgrown { padding-inline: 0.12em; border-radius: 45% 60% 40% 55%; background: #47642a; color: #e4f7bd }
