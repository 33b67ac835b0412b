// A picture of a sound. Time runs to the right, higher tones are higher up, and each strike leaves
// a streak for as long as it rings.
import ../rules/drops { Drop }
import ../rules/rattle
import ../rules/tones { Partial, Pulse }
import ./coin { Face }

const margin = 16.0
const lowest_hertz = 480.0
const highest_hertz = 9600.0

// A print is scaled to fit, so one with less width has larger words and coins. Those coins take two
// rows along the top, or they would hide each other.
pub table Frame | width: F64 | height: F64 | coin_rows: Int {
  single        | 640.0      | 200.0       | 1
  paired        | 640.0      | 140.0       | 1
  phone         | 320.0      | 180.0       | 2
}

const coin_row_height = 20

// `span_ms` is the time across the picture, and `playhead_ms` is how far it has been played.
pub view Voiceprint(drops: [Drop], span_ms: Int, playhead_ms: Int?, frame: Frame, label: Str) {
  live scale = Scale { span_ms, frame }

  (width, height) = (frame.width, frame.height)

  <svg viewBox="0 0 {width} {height}" role="img" aria-label={label}>
    for hertz in [1000, 2000, 4000, 8000] {
      <line class="guide" x1="0" x2={width - 44.0} y1={@scale.y(hertz)} y2={@scale.y(hertz)}/>
      <text x={width - 8.0} y={@scale.y(hertz) + 3.5}>"{hertz / 1000} kHz"</text>
    }
    for i, drop in drops key i {
      <Trace drop={drop} row={i % frame.coin_rows} scale={@scale}/>
    }
    if playhead_ms is some(ms) {
      <line class="playhead" x1={@scale.x(ms)} x2={@scale.x(ms)} y1="0" y2={height}/>
    }
  </svg>
}

view Trace(drop: Drop, row: Int, scale: Scale) {
  <g class="trace kind-{drop.kind.name}" data-kind={drop.kind.name}>
    for i, partial in tones.partials(drop) key i {
      <path class="tone" d={partial.pulses.map(pulse => streak(partial, pulse, scale)).join(" ")}/>
    }
    <path class="ticks" d={rattle.strikes(drop).map(strike => tick(strike, scale)).join(" ")}/>
    <g transform="translate({scale.x(drop.at_ms)} {16 + coin_row_height * row}) scale(0.38)">
      <Face kind={drop.kind}/>
    </g>
  </g>
}

data Scale { span_ms: Int, frame: Frame }

fn Scale.x(self, ms: Int) -> F64 {
  (margin + (@frame.width - 4.0 * margin) * F64(ms) / F64(@span_ms)).round_to(1)
}

// Each octave gets the same height, as it does to the ear.
fn Scale.y(self, hertz: Int) -> F64 {
  down = (highest_hertz / F64(hertz)).ln() / (highest_hertz / lowest_hertz).ln()
  top = F64(10 + coin_row_height * @frame.coin_rows)
  (top + (@frame.height - top - margin) * down).round_to(1)
}

fn streak(partial: Partial, pulse: Pulse, scale: Scale) -> Text {
  (x, y) = (scale.x(pulse.at_ms), scale.y(partial.hertz))
  end = max(scale.x(pulse.at_ms + 3 * partial.fade_ms), x + 4.0)
  bend = x + (end - x) / 4.0
  half = scale.frame.height / 16.0 * (F64(pulse.loudness) / F64(tones.full_loudness)).sqrt()
  "M {x} {y - half} Q {bend} {y} {end} {y} Q {bend} {y} {x} {y + half} Z"
}

fn tick(strike: rattle.Strike, scale: Scale) -> Text {
  "M {scale.x(strike.at_ms)} {scale.frame.height} v {-3 - 12 * strike.strength / rattle.full_strength}"
}
