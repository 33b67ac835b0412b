@import "stet/look";

@palette { color: #f0b94f; gray: warm }

:root {
  --radius: 12px;
  --font-size: 16px;
  --font-heading: "Iowan Old Style", "Palatino Linotype", Palatino, Georgia, serif;

  /* The page is always dark. The light colors are for paper. */
  --background: light-dark(#fff, #140f18);
  --card: light-dark(#fff, #231b2a);
  --popover: light-dark(#fff, #231b2a);
  --muted: light-dark(#f7f5f8, #2f2639);
  --secondary: light-dark(#f7f5f8, #2f2639);
  --accent: light-dark(#f7f5f8, #352b40);
  --border: light-dark(#ddd8e1, #3d3247);
  --muted-foreground: light-dark(#5b5163, #b5a9be);
  --cream: #fbe6b8;
  --right: #8fd99a;
  --wrong: #ff9683;
}

html { min-height: 100%; background: radial-gradient(70rem 40rem at 25% 0, #2b1d33, #140f18) no-repeat #140f18; }
body { background: none; }

.kind-pip { --metal: #e8935f; }
.kind-clover { --metal: #b4cf6b; }
.kind-tern { --metal: #a5d2f0; }
.kind-moon { --metal: #ddd3f7; }
.kind-anchor { --metal: #5fbfae; }
.kind-sol { --metal: #f7cb4d; }
.kind-button { --metal: #f291b4; }
.kind-washer { --metal: #a3a8b0; }

.page {
  display: grid;
  gap: 1.1rem;
  max-width: 78rem;
  margin: 0 auto;
  padding: 1.1rem 1.5rem 2rem;
  background: none;
}

.masthead { display: flex; flex-wrap: wrap; align-items: center; gap: 0.5rem 1.5rem; }
h1 { margin-inline-end: auto; font-size: 1.75rem; color: var(--cream); }
.guitar { font-size: 0.9rem; }
h2 { font: 600 1.6rem/1.2 var(--font-heading); }
h3 { font: 600 1.15rem/1.2 var(--font-heading); }

.board {
  display: grid;
  grid-template: "stage panel" auto "prints panel" 1fr / minmax(0, 8fr) minmax(0, 7fr);
  align-items: start;
  gap: 0.9rem 2rem;
}

.panel { grid-area: panel; container-type: inline-size; display: grid; grid-template-columns: minmax(0, 1fr); align-content: start; gap: 1.1rem; }
.panel p { margin-block: 0; }
.panel hgroup p { margin-top: 0.3rem; }
.cards { display: grid; grid-template-columns: repeat(2, minmax(0, 1fr)); gap: 0.75rem; }
#heading { outline: none; }
.playing { border-color: var(--primary); box-shadow: 0 0 1rem -0.3rem var(--primary); }

@media (max-width: 56rem) {
  .page { max-width: 40rem; padding: 0.8rem 0.8rem 2rem; gap: 0.7rem; }
  .board { display: flex; flex-direction: column; align-items: stretch; }
  .panel { gap: 0.85rem; }
  h1 { flex-basis: 100%; font-size: 1.4rem; }
  .masthead { row-gap: 0; }
  .guitar { order: 1; margin-inline-start: auto; }
}

/* On a phone the stage sticks, as stage.css says. Upright, the focus has to stop below it. */
@media (max-width: 34rem) {
  html { scroll-padding-top: calc(min(47vw, 45svh) + 3rem); }
}

/* Sideways, it has a column to itself, and is small enough to fit under the masthead. */
@media (width > 34rem) and (max-height: 34rem) {
  .page { max-width: 78rem; }
  h1 { flex-basis: auto; }
  .board {
    display: grid;
    grid-template: "stage panel" auto "stage prints" 1fr / minmax(0, min(48%, 160svh - 14rem)) minmax(18.4rem, 1fr);
    align-items: start;
    column-gap: 0.8rem;
  }
}
