.coin { width: var(--coin-size, 2rem); height: var(--coin-size, 2rem); flex: none; }
.face { fill-rule: evenodd; }
.edge, .emblem { fill: color-mix(in oklab, var(--metal) 48%, #1c0d08); }
.metal { fill: var(--metal); }
.rim { fill: none; stroke: color-mix(in oklab, var(--metal) 72%, #1c0d08); stroke-width: 1.4; }
.emblem-shine { fill: color-mix(in oklab, var(--metal) 45%, white); }
.heap { --coin-size: min(1.6rem, 4.3cqw); display: flex; }
