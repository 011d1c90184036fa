.sonar {
  position: relative;
  overflow: hidden;
  background:
    repeating-linear-gradient(transparent 0 3px, #00000026 3px 4px),
    radial-gradient(ellipse 70% 75% at center, #07343f, #020d14);
}

.scroller { overflow: auto hidden; padding-block: 1.4rem 2.2rem; scrollbar-width: thin; outline-offset: -2px }
svg { display: block; max-width: none; overflow: visible }

text {
  font: 600 13px var(--font-mono);
  text-anchor: middle;
  dominant-baseline: central;
  user-select: none;
}

.caption {
  position: absolute;
  left: 1rem;
  margin: 0;
  color: var(--muted-foreground);
  font: 0.7rem var(--font-mono);
  letter-spacing: 0.14em;
  text-transform: uppercase;
}
.caption.top { top: 0.6rem }
.caption.bottom { right: 8rem; bottom: 1.4rem; translate: 0 50% }
.silence { position: absolute; inset: 0 0 0.8rem; display: grid; place-items: center; margin: 0; color: var(--muted-foreground) }

.ring { fill: none; stroke: #4fe3d01a }
.tape { stroke: #6fe9e080; stroke-width: 1.5; filter: drop-shadow(0 0 4px #4fe3d0) }
.mark { fill: var(--muted-foreground); font-size: 11px; font-weight: 400 }

.line {
  fill: none;
  stroke: var(--tint);
  stroke-width: 2;
  filter: drop-shadow(0 0 4px var(--tint));
}
.line[data-standing=doubtful] { stroke-width: 1.5; stroke-dasharray: 3 5; opacity: 0.6; filter: none }

.stem { stroke: var(--tint); opacity: 0.35 }
.core { fill: var(--tint) }
.anchor .core { fill: var(--foreground) }
.body {
  fill: color-mix(in srgb, var(--tint) 22%, transparent);
  stroke: var(--tint);
  stroke-width: 1.5;
  filter: drop-shadow(0 0 7px var(--tint));
}
[data-standing=missing] .body { fill: #020d1480; stroke-dasharray: 4 3 }
.unmeasured { fill: #020d1499 }
.question-mark { fill: none; stroke: var(--tint); stroke-width: 2.2; stroke-linecap: round }
.echo rect { fill: #03141b; stroke: color-mix(in srgb, var(--tint) 45%, transparent) }
.echo text { fill: var(--tint) }

.echo { cursor: pointer; outline: none }
.echo:focus-visible rect { stroke: var(--foreground); stroke-width: 2.5 }
.echo:hover rect { stroke: var(--tint) }
.ping { fill: transparent }
.selected .ping { stroke: var(--tint) }
.echo.selected rect { fill: var(--tint) }
.echo.selected text { fill: #03141b }
.line.selected { stroke-width: 3; opacity: 1 }

.swim { stroke: var(--foreground); stroke-width: 1.5; stroke-dasharray: 6 6 }
.arrow, .waypoint rect { fill: var(--foreground) }
.waypoint text { fill: var(--background); font-size: 11px }

.sweep {
  position: absolute;
  inset: 0 100% 0 -20%;
  border-right: 1px solid #7dfff03d;
  background: linear-gradient(to right, transparent, #4fe3d01c);
  pointer-events: none;
}

@media (prefers-reduced-motion: no-preference) {
  .sweep { animation: sweep 9s linear infinite }
  .selected .ping { animation: ping 1.8s ease-out infinite; pointer-events: none }
  .swim { animation: swim 0.8s linear infinite }
  .echo, .stem { transition: transform 0.7s ease-in-out }
  .line { transition: d 0.7s ease-in-out; animation: appear 0.7s ease-in }
}

@keyframes sweep { to { transform: translateX(600%) } }
@keyframes appear { from { opacity: 0 } }
@keyframes ping { from { scale: 0.7 } to { scale: 1.7; opacity: 0 } }
@keyframes swim { to { stroke-dashoffset: -12 } }
