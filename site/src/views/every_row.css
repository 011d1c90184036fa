.as-written { font: 0.8rem var(--font-mono); white-space: pre-wrap; overflow-wrap: anywhere }
.partner { color: var(--muted-foreground) }

.state {
  padding: 0.15rem 0.6rem;
  border-radius: 1rem;
  background: color-mix(in srgb, var(--tint) 14%, transparent);
  color: var(--tint);
}
