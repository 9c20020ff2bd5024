path, circle { fill: none; }

.gear {
  fill: #e7cb86;
  fill-rule: evenodd;
  stroke: #b8934a;
  stroke-width: 2;
  stroke-linejoin: round;
}

.bed { stroke: var(--dark-brass); stroke-width: 38; }
.tile { stroke: var(--enamel); stroke-width: 33; }
.tile.pale { stroke: color-mix(in srgb, var(--enamel) 62%, white); }
.glint { stroke: #fffc; stroke-width: 2.5; stroke-linecap: round; }
.rail { stroke: var(--shade); stroke-opacity: 0.45; stroke-width: 1.2; }
.sleepers { stroke: var(--shade); stroke-opacity: 0.2; stroke-width: 14; stroke-dasharray: 1.6 7; }
.coach { stroke: var(--shade); stroke-width: 40; }
.deck { stroke: #39344d; stroke-width: 33; }
.cab { fill: #ffd95a; stroke: var(--shade); stroke-width: 2.5; stroke-linejoin: round; }
.windscreen { fill: var(--ink); }
