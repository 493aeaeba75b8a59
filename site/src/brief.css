.brief { display: flex; flex-wrap: wrap; justify-content: space-between; gap: 0 16px; margin: 0; max-width: none }
.goal { color: var(--spore) }
.making { display: flex; flex-wrap: wrap; align-items: center; gap: 6px }
.making button { border: 1px solid var(--twig); background: none }
.making button:enabled:hover { background: var(--twig) }
.making [aria-pressed="true"] { color: var(--dew) }

@media (forced-colors: active) {
  .making button[aria-pressed="true"]:enabled { color: HighlightText; background: Highlight }
}
