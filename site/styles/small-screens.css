/* On a narrow screen, the parts of the panel go above and below the board. */
@media (max-width: 900px) and (orientation: portrait), (max-width: 560px) {
  .stage {
    grid-template: "masthead" auto "title" auto "board" minmax(15rem, 1fr) "goals" auto "helm" auto / minmax(0, 1fr);
    gap: 0;
    padding: 0.35rem 0 0;
  }

  .masthead, .title { padding-inline: 0.9rem }
  .masthead h1 { font-size: 1.1rem }
  .ocean { grid-row-end: goals-start }
  .board { margin-bottom: 1.5rem }
  .panel { display: contents }
  .title { grid-area: title; padding-bottom: 0.6rem }
  .title h2 { font-size: 1.4rem }
  .title p { color: var(--ink); font-size: 0.85rem }

  .goals { grid-area: goals; padding-inline: 0.6rem }
  .helm { grid-area: helm; padding: 0 0.9rem 0.4rem }
}

/* In a short window, such as a phone on its side, the panel keeps only what's needed to play. */
@media (max-height: 700px) and (min-width: 561px) and (orientation: landscape) {
  .stage { padding-block: 0.5rem 1rem; row-gap: 0 }
  .panel { gap: 0.5rem; padding-block: 0.8rem 0.4rem }
  .goals li { min-height: 1.9rem }
}

@media (max-height: 620px) and (min-width: 561px) and (orientation: landscape) {
  .stage {
    grid-template-rows: auto minmax(12rem, 1fr);
    grid-template-columns: minmax(0, 1fr) min(22.5rem, 50%);
    column-gap: 0.5rem;
    padding: 0 0.75rem 0.4rem;
  }

  .masthead h1 { font-size: 1.2rem }
  .panel { gap: 0.3rem; padding: 0.6rem 0.8rem 0.2rem }
  .title h2 { font-size: 1.2rem }
  .title p, .goal strong svg { display: none }
}

/* Either way, the goals and the currents each go in one row. */
@media (max-width: 900px) and (orientation: portrait), (max-width: 560px), (max-height: 620px) {
  .goals {
    display: flex;
    flex-wrap: wrap;
    justify-content: space-evenly;
    padding-bottom: 0;
    border-bottom: 0;
  }

  .goals .goal { display: grid; grid-template-columns: auto auto; gap: 0 0.2rem; line-height: 1.15 }
  .goal .coral-icon { grid-row: 1 / 3; width: 1.6rem; height: 1.6rem }
  .goal .name { position: absolute; clip-path: inset(50%) }
  .goals .goal strong { grid-area: 1 / 2; gap: 0.15rem; font-size: 0.78rem }
  .goals .cover { flex-basis: 100%; min-height: 1.9rem; padding-inline: 0.3rem }
  .helm { gap: 0.35rem }
  .currents { grid-template: "left up down right" 3.5rem / 1fr 1fr 1fr 1fr; margin-top: 0.4rem }
  .outcome { gap: 0.15rem; min-height: 6.65rem }
  .outcome h3 { font-size: 1.2rem }
  .outcome .primary { min-height: 2.3rem; margin-top: 0.3rem }
}
