@import "stet/look";

@palette { color: #ffb870 }

:root {
  --font-heading: "Iowan Old Style", Palatino, "Palatino Linotype", Georgia, serif;
  --font-size: 14px;
  --ink: #15112c;
  --edge: #ffffff1a;
  --ore: #ffd166;
  --food: #86efac;
  --alarm: #ff8e9c;
  --beacon: #b4fff0;
  font-variant-numeric: tabular-nums;
}

/* The game is always dark, so the look's surfaces are given the colors of dusk. */
main {
  --background: #15112c;
  --popover: #211a40;
  --card: #1c1638;
  --secondary: #2f2654;
  --accent: #3a2f66;
  --muted-foreground: #b9b0d0;
  display: grid;
  grid-template: "logbook stage works" minmax(0, 1fr) / clamp(300px, 45vw - 232px, 540px) minmax(0, 1fr) clamp(330px, 27vw, 460px);
  gap: 16px;
  height: 100dvh;
  padding: 14px 16px;
  background: radial-gradient(80% 120% at 8% 45%, #3b1d3d, #17122f 55%, #090a1c);
}

h1 { margin: 0; color: #ffe3c2; font-size: 30px; font-weight: 400; line-height: 1.05 }
p, dl, dd { margin: 0 }
small { color: var(--muted-foreground); font-size: 12px }

.logbook, .stage, .works { display: flex; flex-direction: column; gap: 10px; min-width: 0 }
.logbook { grid-area: logbook; overflow-y: auto }
.logbook footer { display: flex; justify-content: space-between; margin-top: auto }
.works { grid-area: works; overflow-y: auto }
.stage { position: relative; grid-area: stage; gap: 6px }

.globe { flex: 1 1 0; width: 100%; min-height: 0; cursor: crosshair; touch-action: pan-y pinch-zoom }
.chart { flex: none; width: 100%; height: clamp(200px, 29dvh, 340px) }
.portrait { flex: 1 0 130px; width: 100%; min-height: 0; max-height: clamp(210px, 17vw, 290px); border-radius: 12px }

.panel { padding: 10px 12px; border: 1px solid var(--edge); border-radius: 12px; background: #1c1638b0 }
.spread { display: flex; justify-content: space-between; align-items: baseline; gap: 8px }

.ore { color: var(--ore) }
.food { color: var(--food) }
.alarm { color: var(--alarm) }

.offer {
  display: grid;
  flex: 1;
  grid-template-columns: 26px 1fr auto;
  gap: 1px 4px;
  height: auto;
  padding: 6px 10px;
  font-weight: 400;
  line-height: 1.2;
  text-align: left;
}

.offer svg { grid-row: span 2; width: 18px; height: 18px }
.offer > :nth-child(2n + 3) { text-align: right }
.offer kbd { padding: 0 4px; font-size: 10px; line-height: 1.3 }
.offer:disabled { opacity: 0.6; background: #ffffff08 }
.offer.favored { background: #5b4046; box-shadow: 0 0 0 1.5px var(--ore), 0 0 16px #ffd16666 }

.planting { display: grid; gap: 5px }
.planting label { margin-top: 3px; font-size: 13px }

.logbook h2 {
  margin: 0 0 2px;
  color: var(--muted-foreground);
  font: 600 11px var(--font-sans);
  letter-spacing: 0.12em;
  text-transform: uppercase;
}

/* On a tablet the logbook goes under the globe, with the pilot first. */
@media (width < 1180px) {
  main { grid-template: "stage works" max(540px, 74dvh) "logbook works" auto / minmax(0, 1fr) 330px; height: auto; min-height: 100dvh }
  .logbook h1, .logbook footer { order: 1 }
}

/* On a phone everything is in one column, with the most urgent things nearest the globe. */
@media (width < 720px) {
  main { display: flex; flex-direction: column; gap: 10px; padding: 12px }
  .logbook, .stage, .works { display: contents }
  .logbook h1 { order: -3; font-size: 24px; text-align: center }
  .stores { order: -2 }
  .stage > * { order: -1 }
  .globe { flex: none; height: min(100vw - 24px, 60dvh) }
  .portrait { flex: none; order: 2; height: 200px }
  .planting { order: 1 }
  .shipyard { order: 3 }
  .goals, .ahead, .logbook footer { order: 4; margin-top: 8px }
}
