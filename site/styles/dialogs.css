.sea-sheet {
  --border: var(--edge);
  --muted-foreground: var(--ink);
  width: min(52rem, 100vw - 1rem);
  max-width: none;
  border: 1px solid var(--edge);
  background: linear-gradient(#0d3a57, #081f3b);
  color: var(--ink);
}

.sea-sheet header { display: flex; align-items: center; justify-content: space-between }
.sea-sheet h2 { margin: 0; font: italic 500 1.8rem / 1.15 var(--font-heading) }
.sea-sheet h3 { font-size: 0.75rem; letter-spacing: 0.09em; text-transform: uppercase; color: var(--soft-ink) }

.sea-sheet .overview { display: flex; flex-wrap: wrap; align-items: center; gap: 0.5rem; margin-top: 0 }
.overview .tally { flex: 1 1 14rem; margin: 0; color: var(--soft-ink) }
.overview :is(button, .button) { border-color: rgb(160 240 245 / 0.45); background: #10607c; color: white }
.overview :is(button, .button):hover { background: #1b7789 }

.reefs {
  display: grid;
  grid-template-columns: repeat(6, 1fr);
  gap: 0.5rem;
  margin-block: 0.4rem 0;
  padding: 0;
  list-style: none;
}

.reefs li { margin: 0 }

.reefs a {
  position: relative;
  display: grid;
  justify-items: center;
  gap: 0.2rem;
  padding: 0.45rem 0.1rem;
  border: 1px solid var(--edge);
  border-radius: var(--radius);
  background: rgb(4 16 34 / 0.45);
  color: var(--ink);
  font-size: 0.78rem;
  text-decoration: none;
  white-space: nowrap;
}

.reefs .is-restored { background: linear-gradient(#0a6a8a, #0b3566) }
.reefs a:hover { border-color: var(--soft-ink) }
.reefs a[aria-current] { border-color: #7fe0e4; box-shadow: 0 0 0 1px #7fe0e4 }
.reefs svg { width: 4.6rem; height: 4.1rem }
.reefs circle { fill: var(--kind, #8497a5) }
.reefs .pearl { position: absolute; top: 0.5rem; right: 0.15rem }

.help { display: grid; grid-template-columns: 3fr 2fr; gap: 0 2.5rem; font-size: 0.925rem }
.help h3 { margin: 1rem 0 0.3rem }
.help p, .help ul { margin: 0 }
.help p + p { margin-top: 0.4rem }
.help ul { padding-left: 1.1rem }
.help dl { margin-top: 1rem }
.help .ranges { padding: 0; list-style: none }
.ranges li { display: flex; align-items: center; gap: 0.6rem; margin: 0 }
.ranges span { width: 5.5rem }
.ranges i { width: 0.55rem; height: 0.55rem; border-radius: 50%; background: var(--kind) }
.ranges small { color: var(--soft-ink) }

@media (max-width: 720px) {
  .sea-sheet { padding: 1rem 0.8rem }
  .help { grid-template-columns: 1fr }
  .reefs { grid-template-columns: repeat(3, 1fr) }
}
