.stage { position: relative; flex: 1; min-height: 300px; border-radius: 14px; overflow: hidden }
canvas { position: absolute; inset: 0; width: 100%; height: 100% }

/* The picture darkens toward its edges. */
.stage::after {
  content: "";
  position: absolute;
  inset: 0;
  box-shadow: inset 0 0 90px 6px rgb(4 8 4 / 0.65);
  pointer-events: none;
}

.clock, .cover {
  position: absolute;
  z-index: 1;
  top: 12px;
  left: 12px;
  display: flex;
  gap: 10px;
  padding: 6px 12px;
  border-radius: 99px;
  background: var(--glass);
  font-variant-numeric: tabular-nums;
}

.clock span { color: var(--dew) }
.cover { top: 49px; padding: 3px 12px; color: var(--lichen); font-size: 12px }

/* The map's place, which can be measured whether or not the map is on show. */
.corner { position: absolute; z-index: 1; top: 12px; right: 12px; width: clamp(92px, 19%, 190px); aspect-ratio: 5 / 4; pointer-events: none }

/* The camera keeps clear of this. It has room for the report beforehand, so that nothing jumps. */
.ending { position: absolute; z-index: 1; inset: auto 12px 12px; display: grid; align-items: end; min-height: 88px; pointer-events: none }
.corner > :global(*), .ending > :global(*) { pointer-events: auto }

@media (max-width: 980px) {
  .stage { flex: none; height: min(96vw, 62svh) }
}

/* There's no room for the report to lie over the track, so it goes below. */
@media (max-width: 600px) {
  .stage { --picture: min(96vw, 62svh); height: auto; min-height: 0; padding-top: var(--picture); background: var(--bark) }
  canvas, .stage::after { height: var(--picture) }
  .ending { position: static; min-height: 0 }
  .clock, .cover { left: 8px; font-size: 12px }
  .clock { top: 8px }
  .cover { top: 42px }
}
