.ray-picker { position: relative; flex: none; width: 200px; height: 198px; border: 0; box-shadow: none; overflow: visible }

/* The spore sac. */
.ray-picker::before {
  content: "";
  position: absolute;
  inset: calc(50% - 11px) auto auto calc(50% - 11px);
  width: 22px;
  height: 22px;
  border-radius: 50%;
  background: radial-gradient(circle, var(--spore) 2px, #d8c3b4 3px, #8f7d72);
}

.ray-picker :global([role="tab"]) {
  position: absolute;
  inset: calc(50% - 15px) auto auto calc(50% + 12px);
  justify-content: start;
  gap: 0;
  width: 88px;
  height: 30px;
  min-height: 0;
  margin: 0;
  padding: 0 0 0 2px;
  border: 0;
  border-radius: 15px;
  box-shadow: none;
  transform-origin: -12px 50%;
  rotate: calc(var(--place) * -60deg);
}

.ray-picker :global([role="tab"]:nth-child(1)) { --place: 0 }
.ray-picker :global([role="tab"]:nth-child(2)) { --place: 1 }
.ray-picker :global([role="tab"]:nth-child(3)) { --place: 2 }
.ray-picker :global([role="tab"]:nth-child(4)) { --place: 3 }
.ray-picker :global([role="tab"]:nth-child(5)) { --place: 4 }
.ray-picker :global([role="tab"]:nth-child(6)) { --place: 5 }
.ray-picker :global([role="tab"]:hover) { background: rgb(255 255 255 / 0.07) }

.ray-picker :global([aria-selected="true"]) {
  color: var(--dew);
  background: rgb(95 216 204 / 0.14);
  box-shadow: 0 0 0 1.5px var(--dew);
}

.compass { width: 22px; font-size: 11px; text-align: center; rotate: calc(var(--place) * 60deg) }
.flat-ray { flex: none; width: 62px; height: 24px }
.top { fill: var(--sun) }
.underside { fill: var(--paper) }
.barb { fill: none; stroke: #ff7a9c; stroke-width: 1.8; stroke-linecap: round; stroke-linejoin: round }

.side-view { flex: 1; min-width: 0; margin: 0; border-radius: 10px; background: var(--soil) }
.side-view svg { display: block; width: 100%; height: 176px; fill: none; stroke-linejoin: round }
.sac { fill: #6f6258 }
.backing { stroke: var(--paper) }
.ghost { stroke: currentColor; stroke-width: 0.8; stroke-dasharray: 1.6 1.4 }
.dry { color: var(--sun) }
.soaked { color: var(--dew) }
figcaption { display: flex; flex-wrap: wrap; justify-content: center; gap: 0 12px; padding-bottom: 4px; margin: 0; color: var(--paper); font-size: 11.5px }
figcaption span::before { content: ""; display: inline-block; width: 10px; margin-right: 4px; border-top: 3px solid; vertical-align: middle }
figcaption :is(.dry, .soaked)::before { border-top: 1.5px dashed }

/* These are pictures, whose colors need their dark ground. */
@media (forced-colors: active) {
  .ray-picker, .side-view { forced-color-adjust: none; border-radius: 10px; background: var(--soil) }
}
