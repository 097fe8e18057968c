// One house, with its neighbor out on the balcony.
import ../layout/houses { House, Label, ground_floor, story }
import ../rules/direction { isolated }
import ./colors { hue }

const roofs: List<Text> = [
  "M -62 0 L 0 -38 L 62 0 Z",
  "M -58 0 v -12 h 17 v -12 h 20 v -13 h 42 v 13 h 20 v 12 h 17 v 12 Z",
  "M -62 0 L -44 -32 H 20 v -8 h 13 v 8 H 44 L 62 0 Z",
  "M -58 0 Q -28 -2 -25 -20 Q -20 -38 0 -38 Q 20 -38 25 -20 Q 28 -2 58 0 Z",
]

pub view Facade(house: House, is_lit: Bool, ...g) {
  live top = house.top_floor()

  <g
    class="house tinted"
    role="presentation"
    class.asleep={not is_lit}
    data-neighbor={house.neighbor}
    style.--hue={hue(house.neighbor)}
    transform="translate({house.doorstep.svg()}) rotate({house.lean.to_degrees()}) scale({house.scale})"
    ...
  >
    // The wall goes on below the doorstep, so that its corners still meet a curved pavement.
    <rect class="wall" x="-58" y={-@top - 84.0} width="116" height={@top + 98.0}/>
    <GroundFloor is_mirrored={house.neighbor % 2 == 1}/>
    <Stories house={house}/>
    <g transform="translate(0 {-@top})">
      <g transform="translate(0 -84)">
        <path class="roof" d={roofs[house.neighbor % roofs.size]}/>
        <circle class="window" cy="-17" r="6"/>
        <rect class="trim" x="-61" y="-2" width="122" height="6" rx="2"/>
      </g>
      <Balcony/>
    </g>
  </g>
}

view GroundFloor(is_mirrored: Bool) {
  <g transform={if is_mirrored { "scale(-1 1)" } else { "scale(1)" }}>
    <path class="door" d="M -38 0 v -30 a 14 14 0 0 1 28 0 v 30 Z"/>
    <circle class="lamp" cx="-15" cy="-19" r="1.5"/>
    <rect class="window" x="8" y="-40" width="32" height="22" rx="2"/>
  </g>
  <rect class="trim" x="-58" y={-ground_floor} width="116" height="3"/>
}

view Stories(house: House) {
  <g transform="translate(0 {-ground_floor}) scale(1 {house.stretch})" opacity={house.stretch}>
    for level in 0..house.stories {
      for column in 0..3 {
        <rect
          class="window"
          class.lit={(house.neighbor * 5 + level * 4 + column * 3) % 7 == 0}
          x={column * 34 - 43}
          y={-F64(level) * story - 42.0}
          width="18"
          height="28"
          rx="3"
        />
      }
    }
  </g>
}

view Balcony() {
  <path class="door" d="M -37 -8 v -50 h 13 v 50 Z M 37 -8 v -50 h -13 v 50 Z"/>
  <path class="lamp" d="M -22 -8 v -44 a 22 20 0 0 1 44 0 v 44 Z"/>
  <circle class="head" cy="-48" r="7.5"/>
  <path class="coat" d="M -13 -8 v -19 a 13 12 0 0 1 26 0 v 19 Z"/>
  <path class="bars" d="M -42 -18 H 43"/>
  <path class="rail" d="M -43 -27 H 43"/>
  <rect class="ledge" x="-47" y="-11" width="94" height="6" rx="2"/>
}

pub view Nameplate(label: Label) {
  <text
    class="name tinted"
    style.--hue={hue(label.neighbor)}
    transform="translate({label.middle.svg()}) rotate({label.angle.to_degrees()}) scale({label.scale})"
  >
    {isolated(label.text)}
  </text>
}
