.track { fill: none; stroke: #fdf6e0; stroke-width: 1.5px; vector-effect: non-scaling-stroke }
