path { stroke-linecap: round; stroke-linejoin: round; }
.shallows { fill: none; stroke: #4698ab; stroke-width: 34; }
.land { fill: #f6ebcf; stroke: #fffaf0; stroke-width: 4; }
.wave { fill: none; stroke: #7dbdca; stroke-width: 2; }
.hill { fill: #c9d9a6; stroke: #a9bf83; stroke-width: 1.5; }
.palm { fill: none; stroke: #8fae72; stroke-width: 2.5; }
.sail { fill: var(--cream); }
.hull { fill: #d9825b; }

text {
  fill: #d3edf1;
  font: italic 19px var(--font-heading);
  letter-spacing: 1px;
  text-anchor: middle;
}
