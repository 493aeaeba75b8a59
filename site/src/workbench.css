.workbench {
  display: flex;
  flex-direction: column;
  gap: 10px;
  padding: 10px 14px 14px;
  border-radius: 14px;
  background: var(--bark);
  overflow-y: auto;
}

header { display: flex; align-items: center; gap: 2px }
h2 { margin: 0 auto 0 0; font: italic 500 20px var(--font-heading); white-space: nowrap }
h3 { margin: 0; font-size: 15px }
h3 small { margin-left: 8px; color: var(--lichen); font-size: 12px; font-weight: 400 }

.segment-count { margin: -10px 0 -4px; color: var(--lichen); font-size: 13px; font-variant-numeric: tabular-nums }
.over { color: var(--sun); font-weight: 600 }

.diagrams { display: flex; gap: 10px }
.ray { display: grid; gap: 8px; margin: 0; padding: 0 }
.segments { display: grid; gap: 5px }

.headings, .segment {
  display: grid;
  grid-template-columns: 20px 34px 9fr 10fr 12fr;
  align-items: center;
  gap: 5px;
}

.headings, .place { color: var(--lichen); font-size: 11.5px; white-space: nowrap }
.moisture { font-size: 12.5px; font-variant-numeric: tabular-nums }

.choices { display: flex; gap: 1px; min-width: 0; padding: 2px; border-radius: 8px; background: var(--soil) }

.choices label {
  position: relative;
  display: flex;
  flex: 1;
  align-items: center;
  justify-content: center;
  height: 27px;
  min-height: 0;
  border-radius: 6px;
  color: var(--lichen);
  font-size: 12px;
  font-weight: 500;
}

.choices input { position: absolute; inset: 0; width: 100%; height: 100%; margin: 0; opacity: 0; cursor: pointer }
.choices label:hover { background: var(--twig) }
.choices label:has(:checked) { background: #cfd5b8; color: var(--soil) }
.choices label:has(:focus-visible) { outline: 2px solid var(--dew); outline-offset: 1px }
.sheet { width: 12px; border-radius: 1px; background: currentColor }

.actions { display: flex; flex-wrap: wrap; gap: 6px }
.actions button { flex: auto; border: 1px solid var(--twig); background: none }
.actions button:enabled:hover { background: var(--twig) }

.key {
  display: grid;
  gap: 4px;
  margin: auto 0 0;
  padding: 10px 0 0;
  border-top: 1px solid var(--twig);
  color: var(--lichen);
  font-size: 12.5px;
  line-height: 1.4;
  list-style: none;
}

.key li { margin: 0 }
.key .lead { margin-bottom: 2px; color: var(--paper); font: italic 14.5px / 1.3 var(--font-heading) }
.key b { color: var(--paper) }

@media (max-width: 980px) {
  .choices label { height: 36px }
}

@media (max-width: 420px) {
  .workbench { padding-inline: 8px }
  .headings, .segment { grid-template-columns: 18px 31px 8fr 11fr 11fr; gap: 3px }
  .headings, .choices label { font-size: 11px }
  .actions button { padding-inline: 6px }
}

/* High contrast paints over backgrounds, which are all that show a thickness or a choice. */
@media (forced-colors: active) {
  .choices { outline: 1px solid CanvasText; outline-offset: -1px }
  .choices label, .choices label:hover { forced-color-adjust: none; background: none; color: CanvasText }
  .choices label:has(:checked) { background: Highlight; color: HighlightText }
  .choices label:has(:focus-visible) { outline-color: CanvasText }
}
