import ../rules/favor { Neighbor }

// The first nine are far apart on the color wheel, and the rest fill the gaps between them.
const hues = [
  22, 200, 95, 305, 150, 58, 255, 350, 175, 122, 280, 40,
  225, 327, 78, 162, 6, 240, 136, 292, 108, 212, 338, 268,
]

pub fn hue(neighbor: Neighbor) -> Int { hues[neighbor] }
