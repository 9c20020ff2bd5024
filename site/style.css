@import "stet/look";

@palette { color: #17607a; gray: warm }

:root {
  --font-heading: "Iowan Old Style", "Palatino Linotype", Palatino, Georgia, "Liberation Serif", serif;
  --font-size: 14px;
  --ink: #2b2a3d;
  --night: #182338;
  --cream: #fdf7e8;
  --rule: #e2d6b8;
  --sea: #2c7f96;
  --brass: #d9b565;
  --dark-brass: #94702a;
  --card-height: 11rem;
  --card-lane: 0px;
}

/* Each loop has its enamel and a darker shade of it, and each kitchen has its paint. */
.line-western { --enamel: #f6b8bf; --shade: #a8475a; }
.line-island { --enamel: #a9e0cb; --shade: #26745c; }
.line-central { --enamel: #cdc1f2; --shade: #624fae; }
.line-harbour { --enamel: #aed6f5; --shade: #2f6a9d; }

.kitchen-borivali { --paint: #fbab2c; }
.kitchen-juhu { --paint: #f2588a; }
.kitchen-mulund { --paint: #22c0ae; }
.kitchen-thane { --paint: #5b8ff9; }
.kitchen-vashi { --paint: #b5dc4f; }
.kitchen-nerul { --paint: #bd8cf2; }

body { margin: 0; background: var(--night); }

.clockwork {
  display: grid;
  grid-template: "title" "map" "wall" "desk" / minmax(0, 1fr);
  color: var(--ink);
  background: var(--cream);
}

.first-screen, .card-lane { display: contents; }
.map { grid-area: map; height: min(80vw, 85dvh); }
.map-card { position: sticky; z-index: 1; bottom: 0.25rem; margin: 0.25rem; }

.masthead { grid-area: title; padding: 1rem 1.25rem 0.6rem; }
.masthead h1 { margin: 0; font: 700 1.7rem/1.1 var(--font-heading); }
.masthead p { margin: 0.35rem 0 0; color: var(--muted-foreground); }

.wall {
  @palette { color: #3f6fb5; gray: cool; buttons: ink }
  grid-area: wall;
  padding: 0.6rem 1rem 0.8rem;
  border-top: 3px solid var(--brass);
  color: var(--cream);
  background: var(--night);
}

.wall > header {
  display: flex;
  flex-wrap: wrap;
  justify-content: space-between;
  align-items: center;
  gap: 0.25rem 1rem;
  margin-bottom: 0.4rem;
}

/* It fills a screen, so that a touch which leaves less in it can't scroll the map. */
.desk { grid-area: desk; display: flex; flex-direction: column; min-height: 100lvh; outline: none; }
.desk [role="tablist"] { flex: none; padding-inline: 1.25rem; }
.desk [role="tabpanel"] { flex: 1; display: flex; min-height: 0; margin: 0; padding: 0; }

.desk-page {
  flex: 1;
  display: grid;
  align-content: start;
  gap: 0.7rem;
  padding: 0.8rem 1.25rem 1rem;
  overflow-y: auto;
}

.desk > footer {
  display: flex;
  flex-wrap: wrap;
  justify-content: flex-end;
  align-items: center;
  gap: 0.25rem;
  padding: 0.35rem 1.25rem;
  border-top: 1px solid var(--rule);
}

.desk > footer label { margin-right: auto; }

.portrait {
  display: grid;
  grid-template-columns: 4.4rem 1fr;
  grid-auto-flow: column;
  align-items: center;
  gap: 0.7rem;
}

.desk p { margin: 0; }
.desk h2 { margin: 0; font: 700 1.1rem/1.2 var(--font-heading); }

.desk small {
  color: var(--muted-foreground);
  font: 400 0.8rem var(--font-sans);
  letter-spacing: 0;
}

/* Upright, the card sticks to the foot of the screen, and the map always ends above it. */
@media (aspect-ratio < 5/4) {
  .clockwork { display: flex; flex-direction: column; }

  .first-screen {
    display: flex;
    flex-direction: column;
    max-height: calc(100svh - var(--card-height) - 0.25rem);
  }

  .map { height: 80vw; }
  .map-card { order: 1; max-height: var(--card-height); }

  /* The keyboard's focus stops short of the card. */
  .card-lane ~ :is(.wall, .desk) * { scroll-margin-bottom: var(--card-height); }
}

/* Sideways, it slides down a lane of open sea, to the left of the map. */
@media (min-aspect-ratio: 5/4) {
  :root { --card-lane: 15rem; }

  .card-lane {
    grid-area: title / title / wall;
    display: block;
    width: var(--card-lane);
    pointer-events: none;
  }

  /* This starts it below the title, if there's room. */
  .card-lane::before { content: ""; display: block; height: 6.75rem; }
  .map-card { top: 0.25rem; max-height: calc(100svh - 0.5rem); pointer-events: auto; }
}

/* With the panel beside the map, there's no card. */
@media (min-width: 960px) and (min-height: 560px) {
  :root { --card-lane: 0px; }

  .clockwork {
    display: grid;
    height: 100dvh;
    grid-template: "map title" auto "map desk" minmax(0, 1fr) "wall desk" auto / minmax(0, 1fr) 24rem;
  }

  .first-screen { display: contents; }
  .card-lane { display: none; }
  .map { height: auto; }
  .desk { min-height: 0; }
  .masthead, .desk { border-left: 3px solid var(--brass); }
}

@media (min-width: 1700px) and (min-height: 900px) {
  :root { font-size: 112.5%; --font-size: 16px; }
}
