.panel {
  grid-area: panel;
  align-self: center;
  display: grid;
  gap: 0.9rem;
  padding: 1.25rem 1.25rem 0.75rem;
  border: 1px solid var(--edge);
  border-radius: 22px;
  background: var(--glass);
  backdrop-filter: blur(14px);
  box-shadow: 0 18px 50px rgb(0 10 30 / 0.3);
}

.title { display: grid; gap: 0.2rem; margin: 0 }
.title h2 { margin: 0; font: 500 1.8rem / 1.15 var(--font-heading) }
.title p { margin: 0; color: var(--soft-ink); font-size: 0.9rem; line-height: 1.4 }
.title .caption { font-size: 0.72rem; font-weight: 600; letter-spacing: 0.09em; text-transform: uppercase }

.goals, .tides ol { margin: 0; padding: 0; list-style: none }
.goals { padding-block: 0.5rem; border-block: 1px solid var(--edge) }
.goals li { display: flex; align-items: center; gap: 0.5rem; min-height: 2.2rem; margin: 0 }
.goals .name, .goals strong { white-space: nowrap; font-size: 0.9rem }
.goals small { color: var(--soft-ink); white-space: nowrap }
.goals strong { display: flex; align-items: center; gap: 0.35rem; margin-left: auto }
.goal strong { color: var(--kind) }
.goal.missed strong { color: var(--soft-ink); text-decoration: line-through }
.goal.flagged strong svg { display: block; color: white; fill: var(--flag); scale: 1.3 }
.cover progress { flex: 1; min-width: 0; background: var(--edge) }
.cover progress::-webkit-progress-bar { background: none }
.cover strong { justify-content: end; min-width: 3.6rem; font-variant-numeric: tabular-nums }

.helm { display: grid; grid-template-columns: minmax(0, 1fr); gap: 0.6rem }

.tides { display: flex; align-items: center; justify-content: space-between; gap: 0.5rem }
.tides p { margin: 0; font-size: 0.9rem; font-weight: 600; white-space: nowrap }
.tides ol { display: flex; flex: 1; gap: 0.2rem; min-width: 0 }

.tides li {
  position: relative;
  flex: 0 1 1.7rem;
  aspect-ratio: 1;
  align-self: center;
  margin: 0;
  border: 1.5px solid #7fe0e4;
  border-radius: 50%;
  font-size: 0.8rem;
  transition: background-color 0.3s;
}

.tides .spare { border-style: dashed; border-color: var(--soft-ink) }
.tides .spent { background: #7fe0e4; color: #08203a }
.tides .spare.spent { background: var(--soft-ink) }

/* A spent tide's button lies over its ring, so that the row is no taller for it. */
.tides button {
  position: absolute;
  inset: -1px;
  display: grid;
  place-items: center;
  width: auto;
  height: auto;
  min-height: 0;
  padding: 0;
  border-radius: 50%;
  background: none;
  color: inherit;
  touch-action: manipulation;
}

/* A finger may land a little outside it. */
.tides button::before { content: ""; position: absolute; inset: -0.5rem -0.1rem }
.tides button:hover { background: rgb(255 255 255 / 0.5) }

/* The picked tide is ringed and struck through, for those who can't tell its color. */
.tides button[aria-pressed="true"] {
  background: linear-gradient(-45deg, transparent 44%, #2b0508 45% 55%, transparent 56%) #e5383b;
  color: white;
  box-shadow: 0 0 0 2px white;
}

.tides [aria-pressed="true"] svg { stroke-width: 3.5 }

/* One that would go with it is struck through too, but it's hollow, and its ring is dotted. */
.tides li.spent.going {
  border-color: transparent;
  outline: 2px dotted #ff8a8c;
  outline-offset: -2px;
  background: none;
  color: white;
}

/* This stroke is a border, so that forced colors keep it. */
.going button::after {
  content: "";
  position: absolute;
  inset: calc(50% - 1px) 0 auto;
  border-top: 2px solid #ff8a8c;
  rotate: -45deg;
}

.currents {
  display: grid;
  grid-template: ". up ." 3.1rem "left down right" 3.1rem / 1fr 1fr 1fr;
  gap: 0.4rem;
}

.currents .left { grid-area: left }
.currents .up { grid-area: up }
.currents .down { grid-area: down }
.currents .right { grid-area: right }

.currents button {
  position: relative;
  height: 100%;
  padding-inline: 0;
  border: 1px solid rgb(160 240 245 / 0.45);
  background: linear-gradient(#1b8797, #10607c);
  color: white;
  font-size: 1.5rem;
  touch-action: manipulation;
  transition: filter 0.15s, scale 0.1s;
}

.currents button:active { scale: 0.95 }
.currents .aimed { filter: brightness(1.35) }
.currents .crossed { border-style: dashed; background: #24374d; color: var(--soft-ink) }

/* It's beside the arrow, and looks like the one that the canvas gives a missed mark. */
.cross {
  position: absolute;
  top: 0.2rem;
  right: 0.2rem;
  display: grid;
  place-items: center;
  width: 1.3rem;
  height: 1.3rem;
  border-radius: 50%;
  background: #e5383b;
  color: white;
  font-size: 1rem;
}

.cross svg { stroke-width: 3.5 }

/* The outcome is as tall as the currents and the advice that it replaces, so that nothing jumps. */
.advice {
  display: grid;
  place-items: center;
  min-height: 2.4rem;
  margin: 0;
  color: #ffe6a8;
  font-size: 0.875rem;
  line-height: 1.2rem;
  text-align: center;
}

.outcome {
  display: grid;
  align-content: center;
  gap: 0.4rem;
  min-height: 9.6rem;
  text-align: center;
  animation: surface 0.5s ease-out;
}

.outcome h3 { margin: 0; font: italic 500 1.5rem / 1.2 var(--font-heading) }
.outcome p { margin: 0; color: var(--soft-ink); font-size: 0.875rem; line-height: 1.2rem }
.outcome .primary { min-height: 2.6rem; margin-top: 0.4rem }

@keyframes surface {
  from { opacity: 0; translate: 0 0.5rem }
}

@media (prefers-reduced-motion: reduce) {
  .outcome { animation: none }
}

/* Each tool has its name below it, so that all four fit in one row on a phone. */
.tools { display: grid; grid-template-columns: repeat(4, 1fr) }

.tools :is(button, label) {
  display: grid;
  grid-template: 1.1rem auto / auto;
  place-content: center;
  place-items: center;
  gap: 0.1rem;
  margin: 0;
  padding: 0;
  font-size: 0.78rem;
  font-weight: 500;
  line-height: 1;
}

.tools svg { font-size: 1rem }
.tools label { cursor: pointer }
.tools input { grid-row: 1; margin: 0 }
