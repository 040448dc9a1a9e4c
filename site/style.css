@import "stet/look";

@palette { color: #2fc4c9; gray: cool }

:root {
  --radius: 14px;
  --font-heading: "Iowan Old Style", "Palatino Linotype", Palatino, Georgia, serif;
  --ink: #f1fbfc;
  --soft-ink: #b9d8e0;
  --glass: rgb(5 22 42 / 0.74);
  --edge: rgb(190 235 245 / 0.18);
}

body { background: #07182e }

.stage {
  position: relative;
  isolation: isolate;
  display: grid;
  grid-template:
    "masthead masthead" auto
    "board    panel" minmax(16rem, 1fr) / minmax(0, 1fr) 20rem;
  gap: 0.5rem 1.5rem;
  min-height: 100dvh;
  padding: 1rem 1.75rem 2rem;
  background: none;
  color: var(--ink);
}

.ocean {
  position: absolute;
  inset: 0;
  z-index: -1;
  width: 100%;
  height: 100%;
}

.masthead {
  grid-area: masthead;
  display: flex;
  align-items: center;
  gap: 0.25rem;
}

.masthead h1 {
  margin: 0 auto 0 0;
  font-size: 1.6rem;
  font-style: italic;
  font-weight: 500;
}

.masthead button, .tools button:enabled { color: var(--ink) }
.masthead button:hover, .tools button:enabled:hover { background: var(--edge) }

.board { grid-area: board; touch-action: none; user-select: none; cursor: grab }
.board:active { cursor: grabbing }

/* picture/paint.stet gives the kinds these same hues. */
.brain { --kind: hsl(42 92% 70%) }
.staghorn { --kind: hsl(352 92% 76%) }
.fan { --kind: hsl(280 92% 80%) }
.pipe { --kind: hsl(148 68% 70%) }

.coral-icon { width: 2rem; height: 2rem; flex: none }

.pearl {
  display: inline-block;
  width: 1.05em;
  height: 1.05em;
  margin-right: 0.35em;
  border-radius: 50%;
  background: radial-gradient(circle at 35% 30%, white 12%, #f6e4f2 45%, #a9b4dc);
  box-shadow: 0 0 0.5em rgb(255 235 250 / 0.7);
  vertical-align: -0.15em;
}

/* The panel */

.panel {
  grid-area: panel;
  align-self: center;
  display: grid;
  gap: 0.9rem;
  padding: 1.25rem 1.25rem 0.75rem;
  border: 1px solid var(--edge);
  border-radius: 22px;
  background: var(--glass);
  backdrop-filter: blur(14px);
  box-shadow: 0 18px 50px rgb(0 10 30 / 0.3);
}

.title { display: grid; gap: 0.2rem; margin: 0 }
.title h2 { margin: 0; font: 500 1.8rem / 1.15 var(--font-heading) }
.title p { margin: 0; color: var(--soft-ink); font-size: 0.9rem; line-height: 1.4 }
.title .caption { font-size: 0.72rem; font-weight: 600; letter-spacing: 0.09em; text-transform: uppercase }

.goals, .tides ol { margin: 0; padding: 0; list-style: none }
.goals { padding-block: 0.5rem; border-block: 1px solid var(--edge) }
.goals li { display: flex; align-items: center; gap: 0.5rem; min-height: 2.2rem; margin: 0 }
.goals .name, .goals strong { white-space: nowrap; font-size: 0.9rem }
.goals small { color: var(--soft-ink); white-space: nowrap }
.goals strong { display: flex; align-items: center; gap: 0.35rem; margin-left: auto }
.goal strong { color: var(--kind) }
.goal.missed strong { color: var(--soft-ink); text-decoration: line-through }
.cover progress { flex: 1; min-width: 0; background: var(--edge) }
.cover progress::-webkit-progress-bar { background: none }
.cover strong { justify-content: end; min-width: 3.6rem; font-variant-numeric: tabular-nums }

.helm { display: grid; gap: 0.6rem }

.tides { display: flex; align-items: center; justify-content: space-between; gap: 0.5rem }
.tides p { margin: 0; font-size: 0.9rem; font-weight: 600; white-space: nowrap }
.tides ol { display: flex; flex: 1; gap: 0.2rem; min-width: 0 }

.tides li {
  display: grid;
  place-items: center;
  flex: 0 1 1.7rem;
  aspect-ratio: 1;
  align-self: center;
  margin: 0;
  border: 1.5px solid #7fe0e4;
  border-radius: 50%;
  font-size: 0.8rem;
  transition: background-color 0.3s;
}

.tides .spare { border-style: dashed; border-color: var(--soft-ink) }
.tides .spent { background: #7fe0e4; color: #08203a }
.tides .spare.spent { background: var(--soft-ink) }

.currents {
  display: grid;
  grid-template: ". up ." 3.1rem "left down right" 3.1rem / 1fr 1fr 1fr;
  gap: 0.4rem;
}

.currents .left { grid-area: left }
.currents .up { grid-area: up }
.currents .down { grid-area: down }
.currents .right { grid-area: right }

.currents button {
  height: 100%;
  border: 1px solid rgb(160 240 245 / 0.45);
  background: linear-gradient(#1b8797, #10607c);
  color: white;
  font-size: 1.5rem;
  touch-action: manipulation;
  transition: filter 0.15s, scale 0.1s;
}

.currents button:active { scale: 0.95 }
.currents .aimed { filter: brightness(1.35) }

/* The outcome is as tall as the currents and the advice that it replaces, so that nothing jumps. */
.advice {
  display: grid;
  place-items: center;
  min-height: 2.4rem;
  margin: 0;
  color: #ffe6a8;
  font-size: 0.875rem;
  line-height: 1.2rem;
  text-align: center;
}

.outcome {
  display: grid;
  align-content: center;
  gap: 0.4rem;
  min-height: 9.6rem;
  text-align: center;
  animation: surface 0.5s ease-out;
}

.outcome h3 { margin: 0; font: italic 500 1.5rem / 1.2 var(--font-heading) }
.outcome p { margin: 0; color: var(--soft-ink); font-size: 0.875rem; line-height: 1.2rem }
.outcome .primary { min-height: 2.6rem; margin-top: 0.4rem }

@keyframes surface {
  from { opacity: 0; translate: 0 0.5rem }
}

@media (prefers-reduced-motion: reduce) {
  .outcome { animation: none }
}

.tools { display: flex; justify-content: space-around }
.tools button { padding-inline: 0.6rem }

/* The dialogs */

.sea-sheet {
  --border: var(--edge);
  --muted-foreground: var(--ink);
  width: min(52rem, 100vw - 1rem);
  max-width: none;
  border: 1px solid var(--edge);
  background: linear-gradient(#0d3a57, #081f3b);
  color: var(--ink);
}

.sea-sheet header { display: flex; align-items: center; justify-content: space-between }
.sea-sheet h2 { margin: 0; font: italic 500 1.8rem / 1.15 var(--font-heading) }
.sea-sheet h3 { font-size: 0.75rem; letter-spacing: 0.09em; text-transform: uppercase; color: var(--soft-ink) }

.sea-sheet .overview { display: flex; flex-wrap: wrap; align-items: center; gap: 0.5rem; margin-top: 0 }
.overview .tally { flex: 1 1 14rem; margin: 0; color: var(--soft-ink) }
.overview :is(button, .button) { border-color: rgb(160 240 245 / 0.45); background: #10607c; color: white }
.overview :is(button, .button):hover { background: #1b7789 }

.reefs {
  display: grid;
  grid-template-columns: repeat(6, 1fr);
  gap: 0.5rem;
  margin-block: 0.4rem 0;
  padding: 0;
  list-style: none;
}

.reefs li { margin: 0 }

.reefs a {
  position: relative;
  display: grid;
  justify-items: center;
  gap: 0.2rem;
  padding: 0.45rem 0.1rem;
  border: 1px solid var(--edge);
  border-radius: var(--radius);
  background: rgb(4 16 34 / 0.45);
  color: var(--ink);
  font-size: 0.78rem;
  text-decoration: none;
  white-space: nowrap;
}

.reefs .is-restored { background: linear-gradient(#0a6a8a, #0b3566) }
.reefs a:hover { border-color: var(--soft-ink) }
.reefs a[aria-current] { border-color: #7fe0e4; box-shadow: 0 0 0 1px #7fe0e4 }
.reefs svg { width: 4.6rem; height: 4.1rem }
.reefs circle { fill: var(--kind, #8497a5) }
.reefs .pearl { position: absolute; top: 0.5rem; right: 0.15rem }

.help { display: grid; grid-template-columns: 3fr 2fr; gap: 0 2.5rem; font-size: 0.925rem }
.help h3 { margin: 1rem 0 0.3rem }
.help p, .help ul { margin: 0 }
.help ul { padding-left: 1.1rem }
.help dl { margin-top: 1rem }
.help .ranges { padding: 0; list-style: none }
.ranges li { display: flex; align-items: center; gap: 0.6rem; margin: 0 }
.ranges span { width: 5.5rem }
.ranges i { width: 0.55rem; height: 0.55rem; border-radius: 50%; background: var(--kind) }
.ranges small { color: var(--soft-ink) }

@media (max-width: 720px) {
  .sea-sheet { padding: 1rem 0.8rem }
  .help { grid-template-columns: 1fr }
  .reefs { grid-template-columns: repeat(3, 1fr) }
}

/* On a narrow screen, the parts of the panel go above and below the board. */
@media (max-width: 900px) and (orientation: portrait), (max-width: 560px) {
  .stage {
    grid-template: "masthead" auto "title" auto "board" minmax(15rem, 1fr) "goals" auto "helm" auto / minmax(0, 1fr);
    gap: 0;
    padding: 0.35rem 0 0;
  }

  .masthead, .title { padding-inline: 0.9rem }
  .masthead h1 { font-size: 1.1rem }
  .ocean { grid-row-end: goals-start }
  .board { margin-bottom: 1.5rem }
  .panel { display: contents }
  .title { grid-area: title; padding-bottom: 0.6rem }
  .title h2 { font-size: 1.4rem }
  .title p { color: var(--ink); font-size: 0.85rem }

  .goals { grid-area: goals; padding-inline: 0.6rem }
  .helm { grid-area: helm; padding: 0 0.9rem 0.4rem }
}

/* In a short window, such as a phone on its side, the panel keeps only what's needed to play. */
@media (max-height: 700px) and (min-width: 561px) and (orientation: landscape) {
  .stage { padding-block: 0.5rem 1rem; row-gap: 0 }
  .panel { gap: 0.5rem; padding-block: 0.8rem 0.4rem }
  .goals li { min-height: 1.9rem }
}

@media (max-height: 620px) and (min-width: 561px) and (orientation: landscape) {
  .stage {
    grid-template-rows: auto minmax(12rem, 1fr);
    grid-template-columns: minmax(0, 1fr) min(22.5rem, 50%);
    column-gap: 0.5rem;
    padding: 0 0.75rem 0.4rem;
  }

  .masthead h1 { font-size: 1.2rem }
  .panel { gap: 0.3rem; padding: 0.6rem 0.8rem 0.2rem }
  .title h2 { font-size: 1.2rem }
  .title p, .goal strong svg { display: none }
}

/* Either way, the goals and the currents each go in one row. */
@media (max-width: 900px) and (orientation: portrait), (max-width: 560px), (max-height: 620px) {
  .goals {
    display: flex;
    flex-wrap: wrap;
    justify-content: space-evenly;
    padding-bottom: 0;
    border-bottom: 0;
  }

  .goals .goal { display: grid; grid-template-columns: auto auto; gap: 0 0.2rem; line-height: 1.15 }
  .goal .coral-icon { grid-row: 1 / 3; width: 1.6rem; height: 1.6rem }
  .goal .name { position: absolute; clip-path: inset(50%) }
  .goals .goal strong { grid-area: 1 / 2; gap: 0.15rem; font-size: 0.78rem }
  .goals .cover { flex-basis: 100%; min-height: 1.9rem; padding-inline: 0.3rem }
  .helm { gap: 0.35rem }
  .currents { grid-template: "left up down right" 3.5rem / 1fr 1fr 1fr 1fr; margin-top: 0.4rem }
  .outcome { gap: 0.15rem; min-height: 6.65rem }
  .outcome h3 { font-size: 1.2rem }
  .outcome .primary { min-height: 2.3rem; margin-top: 0.3rem }
}
