.glades { flex-wrap: wrap; row-gap: 0; margin-left: auto; border: 0; box-shadow: none }
.glades :global([role="tab"]) { flex: none; gap: 5px }
.won { color: var(--spore) }

.brief { display: flex; flex-wrap: wrap; justify-content: space-between; gap: 0 16px; margin: 0; max-width: none }
.goal { color: var(--spore) }
.making { display: flex; flex-wrap: wrap; align-items: center; gap: 6px }
.making button { border: 1px solid var(--twig); background: none }
.making button:enabled:hover { background: var(--twig) }
.making [aria-pressed="true"] { color: var(--dew) }

.map {
  position: absolute;
  inset: 0;
  border-radius: 10px;
  overflow: hidden;
  box-shadow: 0 0 0 2px var(--glass), 0 4px 14px rgb(0 0 0 / 0.5);
}

.map svg { position: absolute; inset: 0; width: 100%; height: 100% }
.map span { position: absolute; top: 2px; left: 6px; font-size: 10px }
.track { fill: none; stroke: #fdf6e0; stroke-width: 1.5px; vector-effect: non-scaling-stroke }
.here { fill: var(--dew) }

@media (forced-colors: active) {
  .making button[aria-pressed="true"]:enabled { color: HighlightText; background: Highlight }
}
