// Glass beads on a thread. A bead has its helper's color, and points at the neighbor they helped.
import ../layout/houses { House }
import ../layout/point { path_through }
import ../layout/strings { Slack, Strand }
import ../rules/favor { Favor, Neighbor }
import ./colors { hue }

const drop = "M 1.55 0 Q 1 0.62 0.5 0.866 A 1 1 0 1 1 0.5 -0.866 Q 1 -0.62 1.55 0 Z"

// The gradient that fills this neighbor's beads.
pub view Glass(neighbor: Neighbor) {
  <radialGradient id="glass-{neighbor}" cx="0.4" cy="0.45" r="0.62" fx="0.33" fy="0.33">
    <stop offset="0" stop-color="oklch(0.98 0.03 {hue(neighbor)})"/>
    <stop offset="0.4" stop-color="oklch(0.83 0.15 {hue(neighbor)})"/>
    <stop offset="1" stop-color="oklch(0.66 0.17 {hue(neighbor)})"/>
  </radialGradient>
}

pub view Beads(strand: Strand, ...g) {
  <g
    class="strand tinted"
    style.--hue={hue(strand.favor.helper)}
    data-favor="{strand.favor.helper}-{strand.favor.helped}"
    ...
  >
    <path class="cord" d={path_through(strand.cord.points)}/>
    <g fill="url(#glass-{strand.favor.helper})">
      for i, bead in strand.beads key i {
        <path
          class="bead"
          d={drop}
          transform="translate({bead.middle.svg()}) rotate({bead.heading.to_degrees().round()}) scale({bead.radius.to_fixed(2)})"
        />
      }
    </g>
  </g>
}

// Marks where a necklace hung before it was lifted.
pub view Trail(round: [Favor], homes: [House], slack: Slack) {
  for step in round key step.helper {
    <path
      class="trail tinted"
      style.--hue={hue(step.helper)}
      d={path_through(strings.drape(step, homes, slack.get(step) else 0.0).cord.points)}
    />
  }
}
