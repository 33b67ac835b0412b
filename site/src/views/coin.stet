// The drawings of the coins, the button and the washer. Their colors are in style.css.
import math { tau }
import ../rules/kinds { Kind }

// A picture to go beside a kind's name.
pub view Coin(kind: Kind) {
  <svg class="coin" viewBox="-37 -36 74 74" aria-hidden="true"><Face kind={kind}/></svg>
}

// A dashed ring stands for nothing.
pub view CoinOrHole(kind: Kind?) {
  if kind is some(it) { <Coin kind={it}/> } else { <span class="hole"></span> }
}

pub view Heap(things: [Kind]) {
  <span class="heap" role="img" aria-label={things.map(kind => kind.label).join(", ")}>
    for i, kind in things key i { <Coin kind={kind}/> }
  </span>
}

// A kind as it's seen from above, round the origin of a larger drawing.
pub view Face(kind: Kind) {
  <g class="face kind-{kind.name}">
    <path class="edge" d={outline(kind)} transform="translate(0 3)"/>
    <path class="metal" d={outline(kind)}/>
    <path class="rim" d={rim(kind)}/>
    <path class="emblem-shine" d={emblem(kind)} transform="translate(0.7 0.9)"/>
    <path class="emblem" d={emblem(kind)}/>
  </g>
}

table outline(kind: Kind) -> Text {
  :pip    => circle(22.0)
  :clover => "M " + corners(10, 24.0).join(" A 9 9 0 0 1 ") + " Z"
  :tern   => "M " + corners(7, 29.0).join(" A 60 60 0 0 1 ") + " Z"
  :moon   => circle(30.0)
  :anchor => "M -17 -28 h 34 q 11 0 11 11 v 34 q 0 11 -11 11 h -34 q -11 0 -11 -11 v -34 q 0 -11 11 -11 Z"
  :sol    => "M " + corners(36, 33.0).join(" A 4 4 0 0 1 ") + " Z"
  :button => circle(25.0)
  :washer => circle(26.0) + circle(11.0)
}

table rim(kind: Kind) -> Text {
  :pip    => circle(18.0)
  :clover => circle(20.0)
  :tern   => circle(22.5)
  :moon   => circle(25.5)
  :anchor => "M -15 -23 h 30 q 8 0 8 8 v 30 q 0 8 -8 8 h -30 q -8 0 -8 -8 v -30 q 0 -8 8 -8 Z"
  :sol    => circle(28.0)
  :button => circle(18.0)
  :washer => circle(23.0) + circle(13.5)
}

table emblem(kind: Kind) -> Text {
  :pip    => "M 0 -11 C 9 -1 9 10 0 10 C -9 10 -9 -1 0 -11 Z"
  :clover => circle(5.6, y: -8.0) + circle(5.6, x: -7.0, y: 1.5) + circle(5.6, x: 7.0, y: 1.5) + "M 0 -2 L 3 14 H -3 Z"
  :tern   => "M -18 -6 Q -7 -13 0 -2 Q 7 -13 18 -6 Q 7 -6 2.5 4 L 6 14 L 0 9 L -6 14 L -2.5 4 Q -7 -6 -18 -6 Z"
  :moon   => "M 2 -17 A 17 17 0 1 0 16 7 A 14 14 0 0 1 2 -17 Z M 9 -10 l 1.5 3.5 3.5 1.5 -3.5 1.5 -1.5 3.5 -1.5 -3.5 -3.5 -1.5 3.5 -1.5 Z"
  :anchor => circle(4.0, y: -14.0) + "M -1.8 -10 h 3.6 v 3 h 6 v 3.4 h -6 V 12 Q 9 11 11 5 L 8 4 L 15 0 Q 15 15 0 18 Q -15 15 -15 0 L -8 4 L -11 5 Q -9 11 -1.8 12 V -3.6 h -6 v -3.4 h 6 Z"
  :sol    => sunburst() + circle(11.0) + circle(8.5)
  :button => [-5.5, 5.5].flat_map(x => [circle(2.8, x: x, y: -5.5), circle(2.8, x: x, y: 5.5)]).join("")
  :washer => ""
}

fn circle(radius: F64, x: F64 = 0.0, y: F64 = 0.0) -> Text {
  arc = "a {radius} {radius} 0 1 0"
  "M {x - radius} {y} {arc} {2.0 * radius} 0 {arc} {-2.0 * radius} 0 Z "
}

// The corners of a regular polygon, with the first one again at the end.
fn corners(count: Int, radius: F64) -> List<Text> {
  List.filled_by(count + 1, i => point(F64(i) / F64(count), radius))
}

fn sunburst() -> Text {
  "M "
    + List
      .filled_by(24, i => point(F64(i) / 24.0, if i % 2 == 0 { 23.0 } else { 14.0 }))
      .join(" L ")
    + " Z "
}

fn point(turn: F64, radius: F64) -> Text {
  "{(radius * (turn * tau).sin()).to_fixed(1)} {(-radius * (turn * tau).cos()).to_fixed(1)}"
}
