.star { fill: #fff6e0; }
.pavement { fill: #1d1939; stroke: #1d1939; }
.curb { fill: none; stroke: #574b7d; stroke-width: 7; }

.cobbles {
  fill: none;
  stroke: #282249;
  stroke-width: 9;
  stroke-dasharray: 14 14;
  stroke-linecap: round;
}
