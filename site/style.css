@import "stet/look";

@palette { color: #2fc4c9; gray: cool }

:root {
  --radius: 14px;
  --font-heading: "Iowan Old Style", "Palatino Linotype", Palatino, Georgia, serif;
  --ink: #f1fbfc;
  --soft-ink: #b9d8e0;
  --glass: rgb(5 22 42 / 0.66);
  --edge: rgb(190 235 245 / 0.18);
}

body { background: #07182e }

.stage {
  position: relative;
  isolation: isolate;
  display: grid;
  grid-template:
    "masthead masthead" auto
    "board    panel" minmax(16rem, 1fr) / minmax(0, 1fr) 20rem;
  gap: 0.5rem 1.5rem;
  min-height: 100dvh;
  padding: 1rem 1.75rem 2rem;
  background: none;
  color: var(--ink);
}

.ocean {
  position: absolute;
  inset: 0;
  z-index: -1;
  width: 100%;
  height: 100%;
}

.masthead {
  grid-area: masthead;
  display: flex;
  align-items: center;
  gap: 0.25rem;
}

.masthead h1 {
  margin: 0 auto 0 0;
  font-size: 1.6rem;
  font-style: italic;
  font-weight: 500;
}

.board { grid-area: board }
