.coin, .hole { width: var(--coin-size, 2rem); height: var(--coin-size, 2rem); flex: none; }
.hole { scale: 0.75; border: 2px dashed var(--hole-color, #6b5a7a); border-radius: 50%; }
.face { fill-rule: evenodd; }
.edge, .emblem { fill: color-mix(in oklab, var(--metal) 48%, #1c0d08); }
.metal { fill: var(--metal); }
.rim { fill: none; stroke: color-mix(in oklab, var(--metal) 72%, #1c0d08); stroke-width: 1.4; }
.emblem-shine { fill: color-mix(in oklab, var(--metal) 45%, white); }
.heap { --coin-size: min(1.6rem, 4.3cqw); display: flex; }
