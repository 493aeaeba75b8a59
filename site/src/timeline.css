.timeline { display: flex; gap: 10px }
.chart { position: relative; flex: 1; min-width: 0; height: 62px; margin-bottom: 17px }
svg { display: block; width: 100%; height: 100%; border-radius: 8px; background: var(--bark) }
.chart:has(:focus-visible) svg { outline: 2px solid var(--dew) }

.air { color: #27504c; fill: currentColor }
.rain { color: #6d9bf0; fill: currentColor; fill-opacity: 0.6 }
/* The outline keeps a shower of five minutes in sight. */
rect.rain { stroke: currentColor; stroke-opacity: 0.6; vector-effect: non-scaling-stroke }
.strip { fill: none; stroke: currentColor; stroke-width: var(--weight); vector-effect: non-scaling-stroke }
.sheets-1 { --weight: 1px; color: #fdf6e0 }
.sheets-2 { --weight: 1.6px; color: #f3cf7a }
.sheets-3 { --weight: 2.2px; color: #f0a060 }
.sheets-4 { --weight: 2.8px; color: #e07a68 }
.sheets-5 { --weight: 3.4px; color: #c078b0 }

/* The slider is unseen, and lies over the chart so that all of it can be dragged. */
input { position: absolute; inset: 0 -8px; width: calc(100% + 16px); max-width: none; height: 100%; margin: 0; opacity: 0; cursor: ew-resize }

.playhead { position: absolute; top: -2px; bottom: -2px; width: 2px; margin-left: -1px; background: white }
.playhead::before { content: ""; position: absolute; top: -4px; left: -4px; width: 10px; height: 10px; border-radius: 50%; background: white }

.day { position: absolute; top: 100%; translate: -50% 2px; color: var(--lichen); font-size: 11px; white-space: nowrap }

.legend { display: grid; grid: repeat(4, 16px) / auto-flow max-content; gap: 0 8px; margin: 0; padding: 0; list-style: none }
.legend li { display: flex; align-items: center; gap: 5px; margin: 0; font-size: 11px }
.legend li::before { content: ""; width: 12px; height: var(--weight, 9px); background: currentColor }
.legend .air { color: #5fa79f }

@media (max-width: 600px) {
  .timeline { flex-direction: column; gap: 2px }
  .chart { flex: none }
  .legend { display: flex; flex-wrap: wrap; justify-content: center }
}

/* The chart keeps its colors and its dark ground, so each of the legend's samples does too. */
@media (forced-colors: active) {
  svg, .playhead, .legend li::before { forced-color-adjust: none }
  .playhead, .playhead::before { box-shadow: 0 0 0 1px var(--soil) }
  .legend li::before { margin-inline: 3px; box-shadow: 0 0 0 3px var(--bark) }
  polygon.air { stroke: #5fa79f; stroke-width: 1.5px; vector-effect: non-scaling-stroke }
  rect.rain { stroke-opacity: 1 }
  .chart:has(:focus-visible) svg { outline-color: CanvasText }
}
