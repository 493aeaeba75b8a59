.map {
  position: absolute;
  inset: 0;
  border-radius: 10px;
  overflow: hidden;
  box-shadow: 0 0 0 2px var(--glass), 0 4px 14px rgb(0 0 0 / 0.5);
}

.map svg { position: absolute; inset: 0; width: 100%; height: 100% }
.map span { position: absolute; top: 2px; left: 6px; font-size: 10px }
.here { fill: var(--dew) }
