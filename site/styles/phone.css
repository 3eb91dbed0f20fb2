/* On a phone the parasol stays in sight, above the controls. */
@media screen and (max-width: 52rem) and (orientation: portrait) {
  .studio {
    grid-template: "masthead" auto "stage" 44dvh "controls" minmax(0, 1fr) / minmax(0, 1fr);
  }

  .masthead { padding: 0.5rem 1rem }
  .masthead h1 { font-size: 1.2rem }
  .masthead p { display: none }

  .caption {
    display: grid;
    place-items: center;
    height: 2.25rem;
    padding: 0 0.5rem;
    font-size: 0.75rem;
    line-height: 1.2;
  }

  .toolbar { inset: 0.15rem 0.15rem auto auto; flex-direction: column; gap: 0 }
  .stage .zoomable-buttons { inset: 0.15rem auto auto 0.15rem; flex-direction: column }
  .notice { inset: auto 0 0; max-width: none }

  .notice p {
    padding: 0.15rem 0.5rem;
    min-height: 2.25rem;
    border-radius: 0;
    font-size: 0.75rem;
    text-align: center;
  }

  .cutting-table { gap: 0.25rem; padding: 0.5rem 2.75rem 0 0.25rem }
  .template figcaption { font-size: 0.75rem }
  .panel { padding-inline: 1rem }
  .loom-figure { grid-template-columns: minmax(0, 13rem) minmax(5rem, 1fr) }
  .choice { flex-wrap: wrap }
  .slider input { height: 2.25rem }
}

/* On its side, the stage is too narrow for both the notice and the buttons in its corners. */
@media screen and (max-width: 52rem) and (orientation: landscape) {
  .notice { position: static; grid-row: 4; max-width: none }
  .notice p { padding: 0.15rem 0.5rem; border-radius: 0; font-size: 0.75rem; text-align: center }
}
