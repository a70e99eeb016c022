.network-map { display: block; width: 100%; max-width: 31rem; margin-inline: auto; overflow: visible }

.node text { text-anchor: middle; font-family: var(--font-heading) }
.node .name { fill: var(--seat); font-size: 15px; font-weight: 600; stroke: var(--card); stroke-width: 5px; paint-order: stroke }
.node .freshness { fill: var(--foreground); font-size: 21px; font-weight: 700 }
.node .body { fill: color-mix(in srgb, var(--seat) 12%, var(--background)); stroke: var(--seat); stroke-width: 2; transition: fill .4s }
.node .halo { fill: none; stroke: transparent; stroke-width: 2.5 }
.node .crown { fill: var(--primary); stroke: var(--background); stroke-width: 2; stroke-linejoin: round }
.node.lit .body { fill: var(--seat) }
.node.lit .freshness { fill: var(--background) }
.node.pickable { cursor: pointer }
.node.pickable:hover .halo { stroke: var(--muted-foreground) }
.node.picked .halo, .node.picked:hover .halo { stroke: var(--primary) }

.wire { stroke: currentColor; stroke-width: 2.5; stroke-linecap: round }
.wire .head { fill: currentColor; stroke: none }
.wire .rest { stroke-dasharray: 2 6; opacity: .45 }
.wire.working { color: var(--arrived); stroke-width: 1.5; opacity: .7 }
.wire.hearsay { color: color-mix(in srgb, var(--muted-foreground) 65%, var(--card)); stroke-width: 1 }
.wire.hearsay .head { fill: var(--card); stroke: var(--seat); stroke-width: 2; stroke-linejoin: round }
.wire.arrived { color: var(--arrived) }
.wire.unknown { color: var(--primary); stroke-dasharray: 5 7 }
.wire.broken { color: var(--vanished); stroke-width: 1.5 }
.wire.vanished { color: var(--vanished) }
.wire.broken .head, .wire.vanished .head { opacity: .45 }

/* A packet's own `translate` is where its trip ends. */
.packet { fill: var(--foreground); stroke: none; opacity: 0; animation: travel 2.2s ease-in-out var(--trips, 1) }

@keyframes travel {
  0% { translate: 0; opacity: 0 }
  10%, 85% { opacity: 1 }
}

@media (prefers-reduced-motion: reduce) {
  .packet { animation: none }
}
