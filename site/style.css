@import "stet/look";
@import "./layouts.css";

@palette { color: #f0b94f; gray: warm }

:root {
  --radius: 12px;
  --font-size: 16px;
  --font-heading: "Iowan Old Style", "Palatino Linotype", Palatino, Georgia, serif;

  /* The page is always dark. The light colors are for paper. */
  --background: light-dark(#fff, #140f18);
  --card: light-dark(#fff, #231b2a);
  --popover: light-dark(#fff, #231b2a);
  --muted: light-dark(#f7f5f8, #2f2639);
  --secondary: light-dark(#f7f5f8, #2f2639);
  --accent: light-dark(#f7f5f8, #352b40);
  --border: light-dark(#ddd8e1, #3d3247);
  --muted-foreground: light-dark(#5b5163, #b5a9be);
  --cream: #fbe6b8;
  --right: #8fd99a;
  --wrong: #ff9683;
}

html { min-height: 100%; background: radial-gradient(70rem 40rem at 25% 0, #2b1d33, #140f18) no-repeat #140f18; }
body { background: none; }

.kind-pip { --metal: #e8935f; }
.kind-clover { --metal: #b4cf6b; }
.kind-tern { --metal: #a5d2f0; }
.kind-moon { --metal: #ddd3f7; }
.kind-anchor { --metal: #5fbfae; }
.kind-sol { --metal: #f7cb4d; }
.kind-button { --metal: #f291b4; }
.kind-washer { --metal: #a3a8b0; }

h1 { color: var(--cream); }
.guitar { font-size: 0.9rem; }
h2 { font: 600 1.6rem/1.2 var(--font-heading); }
h3 { font: 600 1.15rem/1.2 var(--font-heading); }

.panel p { margin-block: 0; }
.panel hgroup p { margin-top: 0.3rem; }
.cards { display: grid; grid-template-columns: repeat(2, minmax(0, 1fr)); gap: 0.75rem; }
#heading { outline: none; }
.playing { border-color: var(--primary); box-shadow: 0 0 1rem -0.3rem var(--primary); }
