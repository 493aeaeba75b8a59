.tally { flex: 1 1 330px; max-width: 400px; margin-left: auto }
dl { display: flex; justify-content: space-between; gap: 4px; margin: 0 }
dt { color: var(--lichen); font-size: 11.5px; line-height: 1.2; white-space: nowrap }
dd { margin: 0; font-size: 18px; line-height: 1.25; font-variant-numeric: tabular-nums }
.beyond { color: var(--spore) }
.lost { color: #b4a9c4 }

.bar { position: relative; display: flex; height: 4px; background: var(--twig) }
.bar > div { background: currentColor }
.bar .goal { position: absolute; top: -2px; width: 2px; height: 8px; color: var(--spore) }

.report {
  display: flex;
  flex-wrap: wrap;
  align-items: center;
  justify-content: space-between;
  gap: 8px 16px;
  padding: 10px 16px;
  border-radius: 12px;
  background: var(--glass);
}

.report h2 { margin: 0 0 2px; font: 500 21px var(--font-heading) }
.report p { margin: 0; color: #cfd5c0 }
.won h2 { color: var(--spore) }
.report button { background: var(--spore); color: var(--soil) }
.report > div { flex: 1 1 260px }

@media (forced-colors: active) {
  .bar { forced-color-adjust: none; outline: 1px solid var(--soil) }
  .bar .goal { color: CanvasText }
}
