.controls { display: flex; flex-wrap: wrap; align-items: center; gap: 6px }
.play { min-width: 172px }
[aria-pressed="true"] { color: var(--dew); background: rgb(95 216 204 / 0.14) }

@media (max-width: 600px) {
  .controls { gap: 8px 2px }
  .play { flex: 1 0 100% }
  .ghost { flex: 1 }
}

@media (forced-colors: active) {
  [aria-pressed="true"] { color: HighlightText; background: Highlight }
}
