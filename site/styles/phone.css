/* A narrow window has no room to spare, whichever way up it is. */
@media screen and (max-width: 52rem) {
  .masthead { padding: 0.5rem 1rem }
  .masthead h1 { font-size: 1.2rem }

  .caption {
    display: grid;
    place-items: center;
    min-height: 2.25rem;
    padding: 0.125rem 0.5rem;
    font-size: 0.75rem;
    line-height: 1.2;
  }

  .notice { min-height: 0 }
  .notice p { padding-block: 0.125rem; font-size: 0.75rem }
  .cutting-table { gap: 0.25rem; padding: 3.25rem 0.25rem 0 }
  .template figcaption { font-size: 0.75rem }
  .panel { padding-inline: 1rem }
  .loom-figure { grid-template-columns: minmax(0, 13rem) minmax(5rem, 1fr) }
  .choice { flex-wrap: wrap }
}

/* On an upright phone the parasol stays in sight, above the controls. */
@media screen and (max-width: 52rem) and (orientation: portrait), screen and (width < 30rem) {
  .studio {
    grid-template:
      "masthead" auto "stage" minmax(min-content, 44dvh) "controls" minmax(7rem, 1fr)
      / minmax(0, 1fr);
  }

  .masthead p { display: none }
  .toolbar { inset: 0.15rem 0.15rem auto auto; flex-direction: column; gap: 0 }
  .stage .zoomable-buttons { inset: 0.15rem auto auto 0.15rem; flex-direction: column }
  .cutting-table { padding: 0.5rem 2.75rem 0 0.25rem }
  .slider input { height: 2.25rem }
}
