.editor { display: flex; flex-direction: column; gap: 8px; min-height: 0; padding: 10px 14px 0; border-radius: 14px; background: var(--bark) }

header { display: flex; align-items: center; gap: 2px }
header .primary { margin-left: 6px }
h2 { margin: 0 auto 0 0; font: italic 500 20px var(--font-heading); white-space: nowrap; outline: 0 }
h3 { margin: 0; font-size: 15px }
h3 small { margin-left: 8px; color: var(--lichen); font-size: 12px; font-weight: 400 }

/* The padding leaves room for a field's focus ring inside what scrolls. */
.fields { display: grid; align-content: start; gap: 8px; min-height: 0; margin-inline: -4px; padding: 0 4px 14px; overflow-y: auto }
.fields > h3, .heading:has(h3) { padding-top: 8px; border-top: 1px solid var(--twig) }

.heading { display: flex; align-items: center; justify-content: space-between; gap: 10px; white-space: nowrap }
.heading > :global(:is(input, select)) { width: 104px }
.hint { margin: 0; color: var(--lichen); font-size: 12px; line-height: 1.3; white-space: normal }
.add { flex: none; border: 1px solid var(--twig); background: none }
.add:hover { background: var(--twig) }

/* The inputs come from fields.stet, so they take :global. */
:where(.fields) :global(:is(input, select)) { width: 100%; min-width: 0; height: 30px; min-height: 0; padding-block: 0; padding-left: 8px; background-color: var(--soil); font-variant-numeric: tabular-nums }
:where(.fields) :global(input) { padding-right: 2px; color: var(--paper); font-size: var(--font-size) }
/* A field that's scrolled into view leaves room below it for a reason of three lines. */
:where(.fields) :global(:is(input, select)) { scroll-margin-block: 8px 96px }
.refusal { position: sticky; bottom: 8px; max-width: none; margin: 0 0 8px; padding: 8px 12px; border-radius: 8px; background: var(--sun); color: var(--soil); pointer-events: none }
.refusal:empty { margin: -8px 0 0; padding: 0 }

.rows { display: grid; gap: 4px }
.rows > div { display: grid; align-items: center; gap: 4px }
.rows button { width: 30px; min-width: 0 }
.patches > div { grid-template-columns: 16px minmax(88px, 1fr) repeat(3, minmax(0, 1fr)) 30px }
.showers > div { grid-template-columns: 16px repeat(3, minmax(0, 1fr)) 30px }
.titles, .number, .nights label, .nights small { color: var(--lichen); font-size: 11.5px; font-weight: 400 }

.nights { display: grid; grid-template-columns: repeat(5, minmax(0, 1fr)); gap: 4px }
.nights label { gap: 2px; white-space: nowrap }

@media (max-width: 980px) {
  :where(.fields) :global(:is(input, select)) { height: 36px }
}

@media (max-width: 420px) {
  .editor { padding-inline: 8px }
  .rows > div { gap: 3px }
  :where(.fields) :global(:is(input, select)) { padding-left: 4px }
  :where(.fields) :global(input[type="number"]) { appearance: textfield }
  :where(.fields) :global(input)::-webkit-inner-spin-button { display: none }
}

@media (forced-colors: active) {
  .refusal:not(:empty) { border: 2px solid }
}
