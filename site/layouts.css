/* Where the page's parts go, in a window of each size. There are four layouts.

     layout      width         height        the case is
     desktop     over 56rem    over 34rem    left of the controls, with the voiceprints under it
     column      34 to 56rem   over 34rem    above the controls
     upright     up to 34rem   any           above them, cropped, and stuck to the top
     sideways    over 34rem    up to 34rem   left of them, and stuck there

   The last three build on the desktop's rules, and the two for phones on the column's. Under 56rem,
   the desktop's controls would be no wider than a phone's. 34rem, or 544 pixels, takes in a phone's
   short side and leaves out a tablet's.

   All of the page's own rules that go by the window's size are here, though Stet's look also hides
   what's `wide-only` up to 48rem. A view's sheet only follows the panel's width, by @container. Those
   sheets come later, so a rule that overrides one of them names a parent too. The tests are in
   src/views/stage.tests. */

/* Desktop. */

.page {
  display: grid;
  gap: 1.1rem;
  max-width: 78rem;
  margin: 0 auto;
  padding: 1.1rem 1.5rem 2rem;
  background: none;
}

.masthead { display: flex; flex-wrap: wrap; align-items: center; gap: 0.5rem 1.5rem; }
h1 { margin-inline-end: auto; font-size: 1.75rem; }

.board {
  display: grid;
  grid-template: "stage panel" auto "prints panel" 1fr / minmax(0, 8fr) minmax(0, 7fr);
  align-items: start;
  gap: 0.9rem 2rem;
}

.panel { grid-area: panel; container-type: inline-size; display: grid; grid-template-columns: minmax(0, 1fr); align-content: start; gap: 1.1rem; }

/* Column. */
@media (max-width: 56rem) {
  .page { max-width: 40rem; padding: 0.8rem 0.8rem 2rem; gap: 0.7rem; }
  .board { display: flex; flex-direction: column; align-items: stretch; }
  .panel { gap: 0.85rem; }
  h1 { flex-basis: 100%; font-size: 1.4rem; }
  .masthead { row-gap: 0; }
  .guitar { order: 1; margin-inline-start: auto; }
}

/* Upright or sideways, the case stays in view while the controls scroll. */
@media (max-width: 34rem), (max-height: 34rem) {
  .board .stage { position: sticky; top: 0.8rem; z-index: 5; }
  .stage .takings { inset: 0.3rem 0.3rem auto auto; padding-block: 0; }

  /* The crop or the total would leave only part of the sign. */
  .stage .card-sign { display: none; }
}

/* Upright. */
@media (max-width: 34rem) {
  html {
    /* The picture is 640 by 400, and loses the top quarter. */
    --crop: 640 / 300;

    /* That leaves over half of the screen for the controls. */
    --tallest-case: 45svh;

    /* The focus has to stop below the case, with 3rem to spare. At the window's full width the case
       is 47vw tall, which is 100vw divided by --crop, rounded up. */
    scroll-padding-top: calc(min(47vw, var(--tallest-case)) + 3rem);
  }

  .board .stage {
    top: 0;
    align-self: center;
    width: min(100%, var(--tallest-case) * var(--crop));
    box-shadow: 0 0.4rem 0.8rem -0.3rem black;
  }
  .stage > svg { aspect-ratio: var(--crop); }
}

/* Sideways. */
@media (width > 34rem) and (max-height: 34rem) {
  .page { max-width: 78rem; }
  h1 { flex-basis: auto; }
  .board {
    /* The whole picture is 1.6 times as wide as it's tall. It leaves 8.75rem of the screen's height,
       so that it fits under the masthead, and it leaves the controls the larger half. */
    --widest-case: min(48%, 1.6 * (100svh - 8.75rem));

    /* This is what they get on a 320-pixel phone, which is the least that every table fits: 20rem,
       less the page's padding on each side. */
    --narrowest-controls: calc(20rem - 2 * 0.8rem);

    display: grid;
    grid-template: "stage panel" auto "stage prints" 1fr / minmax(0, var(--widest-case)) minmax(var(--narrowest-controls), 1fr);
    align-items: start;
    column-gap: 0.8rem;
  }
}

/* A review's two voiceprints are drawn 640 wide, and their words shrink with them. By 30rem those are
   too small to read, as they are in the controls' column of a short window. So there the prints are
   drawn 320 wide, which leaves no room for a title inside. A style can't choose that frame, so
   src/views/prints.stet has this query too, and a test checks that the two agree. */
@media (max-width: 30rem), (max-height: 34rem) {
  .prints .lane { display: grid; gap: 0.2rem; }
  .prints .lane figcaption { position: static; order: -1; }
}

/* A short window may be wide. This keeps each print to about the size that it has on an upright
   phone. */
@media (max-height: 34rem) {
  .prints .lane { max-width: 23rem; }
}
