text {
  fill: var(--ink);
  font-family: var(--font-heading);
  font-variant-numeric: lining-nums;
  text-anchor: middle;
}

path { fill: none; stroke-linecap: round; stroke-linejoin: round; }
.plate { fill: var(--cream); stroke: var(--dark-brass); stroke-width: 2; }
.name { fill: var(--shade); font-size: 18px; font-weight: 700; }
.length { font-size: 32px; font-weight: 700; }
.unit { font-size: 15px; font-style: italic; }
.knob { fill: var(--shade); stroke: transparent; stroke-width: 16; }
.sign { stroke: white; stroke-width: 3; }
.sites { outline: none; }
.site { fill: #fffdf6dd; stroke: #a23b32; stroke-width: 1.5; stroke-dasharray: 4 3.3; }
.swap { stroke: #a23b32; stroke-width: 1.8; }
