import ../picture/colors { hue }
import ../rules/direction { isolated }
import ../rules/favor { Neighbor }

// A neighbor's name, after a bead in their color.
pub view NameTag(neighbor: Neighbor, name: Str) {
  <span class="name-tag tinted" style.--hue={hue(neighbor)}><bdi>{isolated(name)}</bdi></span>
}
