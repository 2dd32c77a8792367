@import "stet/look";

@palette { color: #b8470f; gray: warm }

:root {
  --radius: 10px;
  --font-heading: "Iowan Old Style", "Palatino Linotype", Palatino, Georgia, "Liberation Serif", serif;
  --paper: light-dark(#f4eddd, #1c1a17);

  /* How tall a picture can be and still fit under the masthead. */
  --stage-height: max(100dvh - 7rem, 22rem);
}

html,
body {
  background: var(--paper);
}

.page {
  max-width: 100rem;
  margin-inline: auto;
  padding: 0 1.25rem 1.25rem;
}

.masthead {
  display: flex;
  flex-wrap: wrap;
  align-items: center;
  justify-content: space-between;
  gap: 0.5rem 1.5rem;
  min-height: 5.5rem;
  padding-block: 0.75rem;
}

.masthead h1 {
  font-size: 1.9rem;
  line-height: 1.1;
}

.masthead p {
  margin: 0;
  color: var(--muted-foreground);
}

.masthead [role="tablist"] {
  gap: 0.25rem;
  padding: 0.25rem;
  border: 1px solid var(--border);
  border-radius: 2rem;
  background: var(--card);
  box-shadow: none;
}

.masthead [role="tab"] {
  gap: 0.5rem;
  margin: 0;
  padding: 0.5rem 1.3rem 0.5rem 0.7rem;
  border: 0;
  border-radius: 2rem;
  font-size: 1rem;
  box-shadow: none;
}

.masthead [role="tab"][aria-selected="true"] {
  background: var(--foreground);
  color: var(--background);
}

.numeral {
  display: inline-grid;
  place-items: center;
  width: 1.5rem;
  height: 1.5rem;
  border: 1px solid;
  border-radius: 50%;
  font-size: 0.8rem;
}

[role="tabpanel"] {
  padding: 0;
}

/* A picture, with its controls beside it. */
.workspace {
  display: grid;
  grid-template-columns: minmax(0, 1fr) 22rem;
  gap: 1.25rem;
}

.panel {
  display: flex;
  flex-direction: column;
  gap: 0.9rem;
  padding: 1rem;
  border: 1px solid var(--border);
  border-radius: 14px;
  background: var(--card);
}

.panel section {
  display: grid;
  gap: 0.6rem;
}

.panel section + section {
  padding-top: 0.9rem;
  border-top: 1px solid var(--border);
}

.panel > footer {
  display: grid;
  gap: 0.5rem;
  margin-top: auto;
}

.panel > footer .link {
  justify-self: center;
}

.hint {
  margin: 0;
  color: var(--muted-foreground);
  font-size: 0.875rem;
}

.buttons {
  display: flex;
  flex-wrap: wrap;
  gap: 0.4rem;
}

.buttons > * {
  flex: 1 1 auto;
}

.slider {
  display: grid;
  grid-template-columns: 5.5rem minmax(0, 1fr);
  align-items: center;
}

.figures {
  display: grid;
  grid-template-columns: 1fr auto;
  gap: 0.3rem;
  margin: 0;
}

.figures > * {
  margin: 0;
}

.figures dd {
  font-weight: 600;
  text-align: end;
}

.tally {
  margin: 0;
  font: 600 1.15rem var(--font-heading);
}

.seams {
  display: grid;
  gap: 0.15rem;
  margin: 0;
  padding: 0;
  list-style: none;
}

.seams button {
  display: flex;
  justify-content: space-between;
  width: 100%;
  padding: 0.55rem 0.6rem;
  border-radius: 8px;
}

.seams button:hover {
  background: var(--muted);
}

.seams button[aria-pressed="true"] {
  background: rgb(255 106 26 / 0.22);
}

/* The tools. src/art/workbench.stet has the same colors, for their marks. */
.tool-direction { --tool: rgb(255 106 26) }
.tool-broad { --tool: rgb(43 140 255) }
.tool-fine { --tool: rgb(240 64 160) }
.tool-plain { --tool: rgb(245 200 40) }
.tool-eraser { --tool: rgb(225 30 30) }

.tools {
  display: grid;
  grid-template-columns: repeat(5, 1fr);
  gap: 0.25rem;
}

.tool {
  display: grid;
  justify-items: center;
  gap: 0.3rem;
  padding: 0.5rem 0 0.4rem;
  border: 2px solid transparent;
  border-radius: 10px;
  font-size: 0.72rem;
  font-weight: 500;
}

.tool svg {
  box-sizing: content-box;
  width: 1.2rem;
  height: 1.2rem;
  padding: 0.4rem;
  border-radius: 50%;
  background: color-mix(in srgb, var(--tool) 32%, transparent);
}

.tool:hover {
  background: var(--muted);
}

.tool[aria-pressed="true"] {
  border-color: var(--tool);
  background: color-mix(in srgb, var(--tool) 10%, transparent);
}

/* The cutting mat. */
.mat {
  display: grid;
  place-items: center;
  overflow: hidden;
  border-radius: 14px;
  background:
    radial-gradient(ellipse at 50% 45%, rgb(255 255 255 / 0.13), transparent 70%),
    linear-gradient(rgb(255 255 255 / 0.07) 1px, transparent 1px) center / 32px 32px,
    linear-gradient(90deg, rgb(255 255 255 / 0.07) 1px, transparent 1px) center / 32px 32px,
    #27584a;
}

.sheet {
  position: relative;
  width: min(100%, var(--stage-height) * 1.25);
}

.sheet canvas {
  display: block;
  width: 100%;
  aspect-ratio: 5 / 4;
}

#suit {
  cursor: crosshair;
  touch-action: none;
  outline-offset: -4px;
}

.cursor {
  position: absolute;
  aspect-ratio: 1;
  border: 2px solid var(--tool);
  border-radius: 50%;
  box-shadow: 0 0 0 1px white;
  translate: -50% -50%;
  pointer-events: none;
}

.invitation {
  position: absolute;
  top: 46%;
  left: 40%;
  width: max-content;
  max-width: 50%;
  margin: 0;
  padding: 0.2em 0.7em;
  border-radius: 1em;
  background: #f8f4e9;
  color: #5c5140;
  font: italic clamp(0.9rem, 1.8vw, 1.4rem) var(--font-heading);
  text-align: center;
  translate: -50% -50%;
  pointer-events: none;
}

/* The laid-out cloth. src/cutting/printout.stet has the same red, for the file. */
.cloth {
  --mark: #e0193c;

  display: flex;
  gap: 1rem;
  box-sizing: border-box;
  width: 100%;
  height: var(--stage-height);
  padding: 1rem;
}

#whole-cloth {
  flex: none;
  max-width: 40%;
  height: 100%;
}

.close-up {
  display: grid;
  flex: 1;
  grid-template: auto minmax(0, 1fr) / minmax(0, 1fr);
  gap: 0.5rem;
  min-width: 0;
}

.close-up select {
  background-color: var(--card);
}

.cloth .blank {
  fill: white;
}

.cloth text {
  font-family: monospace;
  font-weight: bold;
  text-anchor: middle;
  text-rendering: geometricPrecision;
}

.cutting-line,
.face-hole,
.sewing-line {
  fill: none;
  stroke: var(--mark);
  stroke-width: 1.5;
  stroke-linejoin: round;
}

.sewing-line {
  stroke: #17a398;
  stroke-dasharray: 8;
}

.notches {
  fill: var(--mark);
  stroke: white;
  stroke-width: 0.4;
}

.piece {
  cursor: pointer;
}

#close-up .face-hole {
  stroke-width: 4;
}

.piece :is(.cutting-line, .face-hole) {
  stroke-width: 1px;
  vector-effect: non-scaling-stroke;
}

.piece.picked .cutting-line {
  stroke: #ff6a1a;
  stroke-width: 4px;
}

.no-cloth {
  margin: 2rem;
  color: #dcebe2;
  font: italic 1.2rem var(--font-heading);
  text-align: center;
}

/* The drill. */
.drill {
  display: grid;
  grid-template-columns: minmax(0, 1fr);
  gap: 0.75rem;
}

#paddock {
  display: block;
  width: 100%;
  height: clamp(17rem, min(100dvh - 19rem, 60vw), 42rem);
  border-radius: 14px;
  background: linear-gradient(#7fb2c9, #fbdca2 50%, #d3bd72 50%, #9a9443 84%, #c79f6b 84%);
}

.report {
  display: flex;
  flex-wrap: wrap;
  align-items: center;
  justify-content: space-between;
  gap: 0.5rem 1rem;
}

.report button:not(.primary) {
  border: 1px solid var(--border);
  background: var(--card);
}

.shelf {
  display: grid;
  grid-template-columns: repeat(auto-fill, minmax(15rem, 1fr));
  gap: 0.5rem;
  margin: 0 0 0.5rem;
  padding: 0;
  outline: none;
  list-style: none;
}

.shelf li {
  display: grid;
  grid-template-columns: 6.4rem minmax(0, 1fr);
  align-items: center;
  gap: 0.5rem;
  margin: 0;
  padding: 0.4rem;
  border: 1px solid var(--border);
  border-radius: 12px;
  background: var(--card);
}

.shelf canvas {
  width: 100%;
  aspect-ratio: 5 / 4;
  border-radius: 8px;
  background: linear-gradient(#b9d3cf, #eedba4 55%, #bfa957 55%);
}

.shelf h3 {
  font-size: 1.05rem;
}

.shelf .row {
  --gap: 0.2rem;
}

.verdict {
  min-height: 1lh;
  margin: 0 0 0.25rem;
  color: var(--muted-foreground);
  font-size: 0.76rem;
}

.fooled .verdict {
  color: light-dark(#17703f, #6fd59a);
  font-weight: 600;
}

@media (width < 56rem) {
  .page {
    padding-inline: 0.75rem;
  }

  .masthead h1 {
    font-size: 1.5rem;
  }

  .masthead [role="tablist"],
  .masthead [role="tab"],
  .report .buttons {
    flex: 1 1 auto;
  }

  .workspace {
    grid-template-columns: minmax(0, 1fr);
    gap: 0.75rem;
  }

  .cloth {
    gap: 0.6rem;
    height: min(var(--stage-height), 100vw);
    padding: 0.6rem;
  }
}

/* All four steps stay in sight on a phone. */
@media (width < 30rem) {
  .masthead [role="tablist"] {
    gap: 0;
  }

  .masthead [role="tab"] {
    gap: 0.25rem;
    justify-content: center;
    padding-inline: 0.3rem;
    font-size: 0.875rem;
  }

  .numeral {
    width: 1.2rem;
    height: 1.2rem;
  }
}
