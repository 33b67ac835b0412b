svg {
  display: block;
  width: 100%;
  height: auto;
  border: 1px solid var(--border);
  border-radius: var(--radius);
  background: #0f0b13;
}
text { fill: var(--muted-foreground); font-size: 10px; text-anchor: end; }
.guide { stroke: #271f30; }
.tone { fill: var(--metal); opacity: 0.85; }
.ticks { stroke: var(--metal); stroke-width: 1.5; }
.playhead { stroke: var(--cream); stroke-width: 1.5; }
