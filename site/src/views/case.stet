// The open guitar case, as the busker sees it when they look down.
import ../rules/drops { Drop }
import ../rules/spread
import ./coin { Face }
import ./motion

const shape =
  "M 190 140 C 270 140 300 166 350 166 C 390 166 405 156 445 156 C 505 156 535 190 544 222"
    + " H 680 V 282 H 544 C 535 314 505 348 445 348 C 405 348 390 338 350 338 C 300 338 270 360 190 360"
    + " C 90 360 36 310 36 250 C 36 190 90 140 190 140 Z"

const ripple_ms = 900

pub view Case(drops: [Drop], ms: Int) {
  <Pavement/>
  <Lid/>
  <path class="shade" d={shape} transform="translate(4 20)"/>
  <path class="shell" d={shape} transform="translate(0 12)"/>
  <path class="shell" d={shape}/>
  <path fill="url(#velvet)" class="lining" d={shape}/>
  <path class="piping" d={shape}/>
  <path class="pocket" d="M 574 228 h 80 v 48 h -80 Z"/>
  for x in [170, 430] {
    <rect class="latch" x={x} y={if x < 300 { 364 } else { 352 }} width="28" height="12" rx="3"/>
  }
  for i, drop in drops key i {
    <Dropped drop={drop} ms={ms} scale={spread.scale(drops.size)}/>
  }
}

view Pavement() {
  <defs>
    <pattern id="cobbles" width="128" height="76" patternUnits="userSpaceOnUse">
      <rect width="128" height="76" fill="#1d1824"/>
      <rect x="2" y="2" width="60" height="34" rx="10" fill="#383044"/>
      <rect x="66" y="2" width="60" height="34" rx="10" fill="#322b3e"/>
      <rect x="-30" y="40" width="60" height="34" rx="10" fill="#352d3f"/>
      <rect x="34" y="40" width="60" height="34" rx="10" fill="#3d3448"/>
      <rect x="98" y="40" width="60" height="34" rx="10" fill="#352d3f"/>
    </pattern>
    <radialGradient id="lamplight" cx="45%" cy="55%" r="70%">
      <stop offset="0" stop-color="#ffc873" stop-opacity="0.36"/>
      <stop offset="1" stop-color="#120c18" stop-opacity="0.6"/>
    </radialGradient>
    <radialGradient id="velvet" cx="40%" cy="55%" r="55%">
      <stop offset="0" stop-color="#962039"/>
      <stop offset="1" stop-color="#4d0e22"/>
    </radialGradient>
  </defs>
  <rect width="640" height="400" fill="url(#cobbles)"/>
  <rect width="640" height="400" fill="url(#lamplight)"/>
}

view Lid() {
  <g transform="translate(0 -50) scale(1 0.52)">
    <path class="shell" d={shape}/>
    <path class="lining" fill="#541126" d={shape}/>
    <path class="piping" d={shape}/>
  </g>
  <g class="card-sign" transform="translate(190 80) rotate(-5)">
    <rect class="shade" x="-73" y="-26" width="152" height="60" rx="3"/>
    <rect fill="#d2ad78" x="-76" y="-31" width="152" height="60" rx="3"/>
    <text class="sign" y="-1" font-size="23">"Thank you!"</text>
    <text class="sign" y="18" font-size="13">"no buttons, please"</text>
  </g>
}

view Dropped(drop: Drop, ms: Int, scale: F64) {
  if motion.pose(drop, ms) is some(pose) {
    <ellipse
      class="shade"
      cx={pose.x}
      cy={pose.y + 5.0 * scale}
      rx={25.0 * scale}
      ry={20.0 * scale}
      opacity={1.0 / (1.0 + pose.height / 40.0)}
    />
    if 0 <= ms - drop.at_ms < ripple_ms {
      <Ripple drop={drop} spread={F64(ms - drop.at_ms) / F64(ripple_ms)}/>
    }
    <g
      class="dropped"
      data-kind={drop.kind.name}
      transform="translate({pose.x} {pose.y - pose.height}) rotate({pose.lean}) scale({scale} {scale * pose.squash})"
    >
      <Face kind={drop.kind}/>
    </g>
  }
}

// Only a landing has a ripple and an amount, to show that a bounce adds nothing.
view Ripple(drop: Drop, spread: F64) {
  live place = motion.at_rest(drop)
  live radius = 30.0 + 60.0 * spread.sqrt()

  <g class="kind-{drop.kind.name}" opacity={1.0 - spread * spread}>
    <ellipse
      class="ripple"
      cx={@place.x}
      cy={@place.y}
      rx={@radius}
      ry={@radius * 0.8}
      opacity={1.0 - spread}
    />
    <text class="amount" x={@place.x} y={@place.y + 52.0 + 10.0 * spread}>"+{drop.kind.pips}"</text>
  </g>
}
