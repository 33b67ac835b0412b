.in-lane { --zenith: #7fa9c9; --horizon: #fbe0bd; --far: #a9a3b5; --wall: #8d6f78; --lit: #c9d9e2; --lamp: 0; }
.in-market { --zenith: #4f93c4; --horizon: #d9ecef; --far: #8fa6bd; --wall: #b07a62; --lit: #dcebf0; --lamp: 0; }
.in-station { --zenith: #43346e; --horizon: #f79a62; --far: #7d4f73; --wall: #4d3352; --lit: #ffd27d; --lamp: 0.14; }
.in-festival { --zenith: #0c0d2b; --horizon: #4a2a66; --far: #2a2050; --wall: #2b2040; --lit: #ffc862; --lamp: 0.16; }

.scene { --crowd: color-mix(in oklab, var(--wall) 45%, #0d0812); }
.zenith { stop-color: var(--zenith); }
.horizon { stop-color: var(--horizon); }
.sun { fill: #fff3d2; }
.halo { fill: #fff3d2; opacity: 0.14; }
.far { fill: var(--far); }
.hands { fill: none; stroke: var(--wall); stroke-width: 1.6; stroke-linecap: round; }

.wall { fill: var(--wall); }
.paler .wall { fill: color-mix(in oklab, var(--wall) 82%, var(--horizon)); }
.roof, .window { fill: color-mix(in oklab, var(--wall) 62%, #140a1c); }
.lit { fill: var(--lit); }

.pavement { fill: color-mix(in oklab, var(--far) 50%, #322b3e); }
.joints { fill: none; stroke: rgb(0 0 0 / 0.14); }
.iron { fill: #17101d; }
.glass { fill: var(--lit); }
.glow { fill: var(--lit); opacity: var(--lamp); }

.cord { fill: none; stroke: #17101d; }
.flag-0 { fill: #f7cb4d; }
.flag-1 { fill: #f2777f; }
.flag-2 { fill: #7fd6c2; }
.flag-3 { fill: #f9a35c; }
