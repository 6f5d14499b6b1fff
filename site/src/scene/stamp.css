.perforation {
  fill: #fff;
  stroke: #fff;
  stroke-width: 2.8;
  stroke-linecap: round;
  stroke-dasharray: 0 4;
  filter: drop-shadow(0 0.4px 0.6px #33271fb0);
}

.print { fill: var(--parcel) }
text { font: 700 14px var(--font-sans); fill: #21170f; text-anchor: middle }
tspan { font-size: 11px; letter-spacing: 1px }
