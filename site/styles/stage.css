body { background: #07182e }

.stage {
  position: relative;
  isolation: isolate;
  display: grid;
  grid-template:
    "masthead masthead" auto
    "board    panel" minmax(16rem, 1fr) / minmax(0, 1fr) 20rem;
  gap: 0.5rem 1.5rem;
  min-height: 100dvh;
  padding: 1rem 1.75rem 2rem;
  background: none;
  color: var(--ink);
}

.ocean {
  position: absolute;
  inset: 0;
  z-index: -1;
  width: 100%;
  height: 100%;
}

.masthead {
  grid-area: masthead;
  display: flex;
  align-items: center;
  gap: 0.25rem;
}

.masthead h1 {
  margin: 0 auto 0 0;
  font-size: 1.6rem;
  font-style: italic;
  font-weight: 500;
}

.masthead button, .tools button:enabled { color: var(--ink) }
.masthead button:hover, .tools button:enabled:hover { background: var(--edge) }

.board { grid-area: board; touch-action: none; user-select: none; cursor: grab }
.board:active { cursor: grabbing }

/* picture/paint.stet gives the kinds these same hues. */
.brain { --kind: hsl(42 92% 70%) }
.staghorn { --kind: hsl(352 92% 76%) }
.fan { --kind: hsl(280 92% 80%) }
.pipe { --kind: hsl(148 68% 70%) }

.coral-icon { width: 2rem; height: 2rem; flex: none }

.pearl {
  display: inline-block;
  width: 1.05em;
  height: 1.05em;
  margin-right: 0.35em;
  border-radius: 50%;
  background: radial-gradient(circle at 35% 30%, white 12%, #f6e4f2 45%, #a9b4dc);
  box-shadow: 0 0 0.5em rgb(255 235 250 / 0.7);
  vertical-align: -0.15em;
}
