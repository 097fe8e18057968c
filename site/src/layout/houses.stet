// Where each house stands, and where its name goes.
import math { pi }
import unicode
import ../rules/favor { Neighbor }
import ./ground { Ground }
import ./point { Point, blend }

// A house is drawn in units of its own, upward from the middle of its doorstep.
pub const width = 120.0
pub const ground_floor = 56.0
pub const story = 56.0
const top_floor_and_roof = 124.0
const balcony_height = 10.0

const letter_width = 10.5
const standing_scale = 0.7

// The `stories` between the door and the balcony fold away as the street curls, so `stretch` goes
// from 1 to 0.
pub data House {
  key neighbor: Neighbor,
  name: Text,
  doorstep: Point,
  lean: F64,
  scale: F64,
  stories: Int,
  stretch: F64,
}

// `names` has the text of each nameplate.
pub fn arrange(names: Map<Neighbor, Text>, ground: Ground) -> List<House> {
  (stage, curl, count) = (ground.stage, ground.curl, F64(names.size))
  straight_scale = min((stage.width - 40.0) / count / width, 1.05)

  // Names that stand on end need some of the room that the houses would have had.
  round_height = stage.round_house
    * (if are_crowded(names.values(), Ground { stage, curl: 1.0 }) { 0.5 } else { 1.0 })
  round_scale = min(
    2.0 * pi * stage.plaza_radius / count / width,
    round_height / (ground_floor + top_floor_and_roof),
  )

  // Houses stand wall to wall unless there are few of them, and spread evenly round the circle.
  straight_spacing = min((1.0 - 40.0 / stage.width) / count, 230.0 / stage.width)
  spacing = blend(straight_spacing, 1.0 / count, curl)

  // Narrow houses get more stories, which leaves the strings room to hang.
  extra_stories = (4.5 / straight_scale - 4.0).to_int_clamped(0, 7)

  var houses = List<House>()
  for i, neighbor in names.keys() {
    along = (F64(i) - (count - 1.0) / 2.0) * spacing
    houses.push(House {
      neighbor,
      name: names[neighbor],
      doorstep: ground.point(along),
      lean: ground.lean(along),
      scale: blend(straight_scale, round_scale, curl),
      stories: [2, 3, 2, 3, 3, 2, 3][neighbor % 7] + extra_stories,
      stretch: 1.0 - curl,
    })
  }

  houses
}

pub fn find(houses: [House], neighbor: Neighbor) -> House {
  houses.first_where(house => house.neighbor == neighbor) else panic("this neighbor has no house")
}

// How far up the balcony's floor begins, in the house's own units.
pub fn House.top_floor(self) -> F64 { ground_floor + F64(@stories) * story * @stretch }

pub fn House.balcony(self) -> Point { @at_height(@top_floor() + balcony_height) }
pub fn House.headroom(self) -> F64 { (@top_floor() + balcony_height) * @scale }
pub fn House.rooftop(self) -> Point { @at_height(@top_floor() + top_floor_and_roof) }

fn House.at_height(self, height: F64) -> Point {
  @doorstep + Point.upward(@lean) * (height * @scale)
}

pub data Label { key neighbor: Neighbor, text: Text, middle: Point, angle: F64, scale: F64 = 1.0 }

// Names lie level above the roofs if they all fit, and otherwise they all stand on end.
pub fn labels(houses: [House], ground: Ground) -> List<Label> {
  is_crowded = are_crowded(houses.map(house => house.name), ground)
  houses.map(house => if is_crowded { house.standing_label() } else { house.level_label(ground) })
}

fn are_crowded(names: [Text], ground: Ground) -> Bool {
  room = ground.length() * blend(0.95, 1.4, ground.curl) / F64(names.size)
  names.any(name => text_width(name) > room)
}

fn text_width(text: Str) -> F64 { F64(unicode.display_width(text)) * letter_width }

fn House.level_label(self, ground: Ground) -> Label {
  (text, up) = (@name, Point.upward(@lean))
  reach = text_width(text) / 2.0 + 6.0
  x = (@rooftop().x + up.x * reach).clamp(reach, ground.stage.width - reach)
  Label {
    neighbor: @neighbor,
    text,
    middle: Point { x, y: @rooftop().y + up.y * 16.0 },
    angle: 0.0,
  }
}

fn House.standing_label(self) -> Label {
  text = @name
  middle = @rooftop() + Point.upward(@lean) * (text_width(text) * standing_scale / 2.0 + 6.0)

  // A name on the left of the circle is turned over, or it would be upside down.
  angle = @lean + (if @lean < -0.1 { pi / 2.0 } else { -pi / 2.0 })
  Label { neighbor: @neighbor, text, middle, angle, scale: standing_scale }
}
