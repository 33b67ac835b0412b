@import "stet/look";

@palette { color: #f0b94f; gray: warm }

:root {
  --radius: 12px;
  --font-size: 16px;
  --font-heading: "Iowan Old Style", "Palatino Linotype", Palatino, Georgia, serif;
}

body { background: radial-gradient(70rem 40rem at 25% 0, #2b1d33, #140f18) fixed #140f18; }

.kind-pip { --metal: #e8935f; }
.kind-clover { --metal: #b4cf6b; }
.kind-tern { --metal: #a5d2f0; }
.kind-moon { --metal: #ddd3f7; }
.kind-anchor { --metal: #5fbfae; }
.kind-sol { --metal: #f7cb4d; }
.kind-button { --metal: #f291b4; }
.kind-washer { --metal: #a3a8b0; }

.page {
  --card: #231b2a;
  --border: #3d3247;
  --muted: #2c2335;
  display: grid;
  gap: 1.1rem;
  max-width: 78rem;
  margin: 0 auto;
  padding: 1.1rem 1.5rem 2rem;
  background: none;
}

.masthead { display: flex; flex-wrap: wrap; align-items: center; gap: 0.5rem 1.5rem; }
h1 { margin-inline-end: auto; font-size: 1.75rem; color: #fbe6b8; }
h2 { font-size: 1.5rem; }

.panel { display: grid; grid-template-columns: minmax(0, 1fr); align-content: start; gap: 1.1rem; }
.cards { display: grid; grid-template-columns: 1fr 1fr; gap: 0.75rem; }
