.glades { flex-wrap: wrap; row-gap: 0; margin-left: auto; border: 0; box-shadow: none }
.glades :global([role="tab"]) { flex: none; gap: 5px }
.won { color: var(--spore) }
