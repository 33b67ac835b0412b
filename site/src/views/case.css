.shade { fill: rgb(10 2 10 / 0.45); }
.shell { fill: #17100f; stroke: #17100f; stroke-width: 20; stroke-linejoin: round; }
.lining { stroke: #38091a; stroke-width: 9; stroke-linejoin: round; }
.piping { fill: none; stroke: #b98d4e; stroke-width: 1.5; stroke-dasharray: 6 4; }
.pocket { fill: #661429; stroke: #38091a; stroke-width: 3; }
.latch { fill: #c79c55; stroke: #5e4420; stroke-width: 1.5; }
.sign { fill: #3d2615; font-family: var(--font-heading); font-style: italic; text-anchor: middle; }
.ripple { fill: none; stroke: var(--metal); stroke-width: 2; }
.amount { fill: var(--metal); font: 700 24px var(--font-heading); text-anchor: middle; }
