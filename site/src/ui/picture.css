.bonds line {
  stroke: var(--ink);
  stroke-width: 1.7;
  stroke-linecap: round;
}

.letters {
  fill: var(--ink);
  font: 600 16px Helvetica, Arial, sans-serif;
}

.letters text { dominant-baseline: central }

.oxygen { fill: light-dark(#b3261e, #ff9c92) }
.nitrogen { fill: light-dark(#1f4bb8, #9db8ff) }
.sulfur, .phosphorus { fill: light-dark(#8a6400, #ecc65a) }
.fluorine, .chlorine, .bromine, .iodine { fill: light-dark(#19683a, #82d9a2) }
.sodium, .potassium { fill: light-dark(#6d3aa5, #cfaaf7) }

.fault {
  fill: color-mix(in srgb, var(--red) 18%, transparent);
  stroke: var(--red);
  stroke-width: 2;
}
