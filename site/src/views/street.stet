// The street, as the busker sees it with their eyes up. Its colors are in street.css, and go from
// morning in the lane to night at the festival.
import ../rules/streets { Street }
import ./people { Bystander }

data House { x: Int, width: Int, height: Int, gable: Int }

const houses: List<House> = [
  House { x: -10, width: 104, height: 196, gable: 34 },
  House { x: 94, width: 80, height: 150, gable: 40 },
  House { x: 174, width: 104, height: 118, gable: 22 },
  House { x: 372, width: 80, height: 128, gable: 36 },
  House { x: 452, width: 104, height: 168, gable: 24 },
  House { x: 556, width: 104, height: 204, gable: 42 },
]

// The pavement begins here.
const curb = 312

pub view StreetScene(street: Street) {
  <g class="scene in-{street.name}">
    <Sky is_night={street == :festival}/>
    <Skyline/>
    for i, house in houses key i { <Building house={house} number={i}/> }
    <rect class="pavement" y={curb} width="640" height={400 - curb}/>
    <path
      class="joints"
      d="M 0 330 H 640 M 0 358 H 640 M 250 312 L 130 400 M 325 312 V 400 M 400 312 L 520 400 M 150 312 L -90 400 M 500 312 L 730 400"
    />
    if street != :lane { <Bunting is_lit={street == :festival}/> }
    for i in 0..1 + 3 * Int(street) {
      <Bystander number={i} x={150 + i * 173 % 470} y={curb + 8}/>
    }
    <Lamp/>
  </g>
}

view Sky(is_night: Bool) {
  <linearGradient id="sky" x1="0" y1="0" x2="0" y2="1">
    <stop class="zenith" offset="0"/>
    <stop class="horizon" offset="1"/>
  </linearGradient>
  <rect width="640" height={curb} fill="url(#sky)"/>
  <circle class="halo" cx="410" cy="92" r="46"/>
  <circle class="sun" cx="410" cy="92" r="24"/>
  if is_night {
    for i in 0..40 {
      <circle class="sun" cx={i * 211 % 640} cy={i * i * 37 % 170} r={0.6 + 0.3 * F64(i % 3)}/>
    }
  }
}

view Skyline() {
  <path
    class="far"
    d="M 0 312 V 190 H 150 V 170 h 50 v 40 h 70 v 20 h 32 V 128 l 23 -52 l 23 52 V 222 h 50 v -34 h 90 v -30 H 640 V 312 Z"
  />
  <circle class="sun" cx="325" cy="152" r="13"/>
  <path class="hands" d="M 325 143 v 9 l 6 4"/>
}

view Building(house: House, number: Int) {
  live top = curb - house.height

  <g class="house" class.paler={number % 2 == 1} transform="translate({house.x} {@top})">
    <rect class="roof" x="14" y={-house.gable} width="10" height={house.gable}/>
    <rect class="wall" width={house.width} height={house.height}/>
    <path class="roof" d="M -4 1 L {house.width / 2} {-house.gable} L {house.width + 4} 1 Z"/>
    for floor in 0..(house.height - 44) / 36 {
      for bay in 0..house.width / 26 {
        <rect
          class="window"
          class.lit={(floor * 2 + bay + number) % 3 != 0}
          x={8 + bay * 25}
          y={14 + floor * 36}
          width="13"
          height="20"
          rx="2"
        />
      }
    }
    <path class="roof" d="M {house.width / 2 - 11} {house.height} v -26 a 11 11 0 0 1 22 0 v 26 Z"/>
  </g>
}

view Bunting(is_lit: Bool) {
  <path class="cord" d="M 0 30 Q 320 130 640 30"/>
  for i in 1..20 {
    <g class="flag flag-{i % 4}" transform="translate({32 * i} {30 + i * (20 - i) / 2})">
      if is_lit {
        <circle cy="9" r="15" opacity="0.2"/>
        <ellipse cy="9" rx="7" ry="8.5"/>
      } else {
        <path d="M -9 0 H 9 L 0 20 Z"/>
      }
    </g>
  }
}

view Lamp() {
  <circle class="glow" cx="74" cy="132" r="56"/>
  <circle class="glow" cx="74" cy="132" r="32"/>
  <path class="glass" d="M 60 116 H 88 L 83 148 H 65 Z"/>
  <path
    class="iron"
    d="M 55 117 L 74 98 L 93 117 Z M 63 147 H 85 L 77 158 V 310 l 6 8 v 30 H 65 v -30 l 6 -8 V 158 Z"
  />
}
