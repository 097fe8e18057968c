// The evening sky, and the pavement.
import ../layout/ground { Ground, Stage }
import ../layout/point { path_through }

pub view Sky(stage: Stage, curl: F64) {
  <linearGradient id="dusk" x1="0" y1="0" x2="0" y2="1">
    <stop offset="0" stop-color="#151641"/>
    <stop offset="0.35" stop-color="#352a66"/>
    <stop offset="0.62" stop-color="#86477c"/>
    <stop offset="1" stop-color="#ee9468"/>
  </linearGradient>
  <rect width={stage.width} height={stage.height} fill="url(#dusk)"/>

  // The sunset curls with the street, into a halo.
  <radialGradient
    id="halo"
    gradientUnits="userSpaceOnUse"
    cx={stage.plaza().x}
    cy={stage.plaza_y}
    r={stage.plaza_radius * 3.2}
  >
    <stop offset="0.3" stop-color="#ee9468"/>
    <stop offset="0.48" stop-color="#86477c"/>
    <stop offset="0.68" stop-color="#352a66"/>
    <stop offset="1" stop-color="#151641"/>
  </radialGradient>
  <rect width={stage.width} height={stage.height} fill="url(#halo)" fill-opacity={curl}/>
  for i in 0..70 {
    <circle
      class="star"
      cx={scatter(i, 12.9898) * stage.width}
      cy={scatter(i, 78.233) * stage.height * 0.5}
      r={0.6 + scatter(i, 37.719)}
      opacity={0.75 - scatter(i, 78.233) * 0.65}
    />
  }
}

// A number from 0 to 1 that looks random, and is the same on every visit.
fn scatter(i: Int, seed: F64) -> F64 { ((F64(i + 1) * seed).sin() * 43758.5453).floor_mod(1.0) }

pub view Pavement(pavement: Ground) {
  <path class="pavement" d="{path_through(pavement.outline())} Z"/>
  <path class="curb" d={path_through(pavement.edge(3.0))}/>
  for row in 0..3 {
    <path
      class="cobbles"
      d={path_through(pavement.edge(17.0 + 14.0 * F64(row)))}
      stroke-dashoffset={row * 14}
    />
  }
}
