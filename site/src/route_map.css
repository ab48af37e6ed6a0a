.broken { --terrain: var(--destructive) }

.lines { position: absolute; inset: 0; width: 100%; height: 100%; overflow: visible }
path { fill: none; stroke: var(--terrain); stroke-width: 3; stroke-linecap: round; vector-effect: non-scaling-stroke }
path.broken { stroke-width: 2; stroke-dasharray: 3 7 }

.marker {
  position: absolute; translate: -50% -50%; opacity: 1;
  display: grid; place-items: center; width: 2rem; height: 2rem; min-height: 0; padding: 0;
  border: 2px solid var(--terrain); border-radius: 50%; color: var(--terrain); background: var(--card);
}
.marker:enabled:hover { scale: 1.15 }
.marker.broken:enabled { color: var(--background); background: var(--terrain) }
.marker i {
  position: absolute; bottom: calc(100% + .2rem); left: 50%; translate: -50% 0;
  font-size: .75rem; line-height: 1.25; white-space: nowrap; color: var(--terrain);
}
small { white-space: nowrap }
.marker i, small { border-radius: .25rem; background: var(--muted); box-shadow: var(--rim) }
