.controls { display: flex; flex-wrap: wrap; align-items: center; gap: 6px }
.play { min-width: 172px }
