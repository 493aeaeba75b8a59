.plan-map { position: relative; flex: none; width: 100%; aspect-ratio: 4 / 3; max-height: max(48svh, 240px); border-radius: 10px; overflow: hidden }
svg { position: absolute; inset: 0; width: 100%; height: 100%; touch-action: none; user-select: none }
span { position: absolute; top: 4px; left: 8px; font-size: 12px; pointer-events: none }

.outline { fill: transparent; stroke: rgb(253 246 224 / 0.35); stroke-dasharray: 3 4; vector-effect: non-scaling-stroke }
.held { stroke: var(--dew); stroke-width: 2px; stroke-dasharray: none }
.outline, .handle { cursor: grab }
.dragging, .dragging * { cursor: grabbing }
.handle circle { fill: var(--glass) }
.handle text { fill: var(--paper); font-size: 14px; font-weight: 600; text-anchor: middle }

.puff, .star { stroke: var(--soil); stroke-width: 0.5px; vector-effect: non-scaling-stroke; pointer-events: none }
.puff { fill: var(--spore) }
.lost { fill: #b4a9c4 }
.star { fill: var(--dew) }
