.kerb, .paving, .planks, .steam { fill: none; }
.kerb { stroke: #8a6a45; stroke-width: 24; stroke-linecap: round; }
.paving { stroke: #c9a27a; stroke-width: 20; stroke-linecap: round; }
.planks { stroke: #8a6a4555; stroke-width: 20; stroke-dasharray: 1.2 6; }
.shelf { fill: #0002; }
.kitchen { fill: var(--paint); stroke: var(--ink); stroke-width: 2; }
.office { fill: #39344d; stroke: var(--ink); stroke-width: 2; }
.pot { fill: var(--ink); }
.steam { stroke: var(--ink); stroke-width: 1.8; stroke-linecap: round; }
.skyline { fill: var(--brass); }
text { text-anchor: middle; }
.code { fill: var(--cream); font: 700 15px var(--font-sans); }
.nameplate rect { fill: #fffdf6; stroke: #b9a67c; stroke-width: 1.5; }
.nameplate text { fill: var(--ink); font: 700 15px var(--font-heading); }
.nameplate.handover rect { fill: #a23b32; stroke: #fffdf6; }
.nameplate.handover text { fill: white; }
.leader { stroke: #a23b32; stroke-width: 2; stroke-linecap: round; stroke-dasharray: 0.1 5; }
.nameplate.is-open rect { fill: #ffd95a; stroke: var(--ink); stroke-width: 2.5; }
.nameplate.is-open text { fill: var(--ink); }
.building { cursor: pointer; }
