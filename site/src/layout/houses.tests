import ../rules/badges { Badge }
import ./ground { Stage }

fn street_of(count: Int, name: Str, ground: Ground) -> List<House> {
  var names = Map<Neighbor, Text>()
  for neighbor in 0..count { names[neighbor] = name }
  arrange(Badge.nameplate.texts(names), ground)
}

test "every house stays in the picture, however far the street has curled" {
  ground = Ground { stage: each(Stage.wide, Stage.tall), curl: F64(each(0..=10)) / 10.0 }
  for house in street_of(each(1, 2, 5, 9, 24), "Ada", ground) {
    expect 0.0 <= house.doorstep.x <= ground.stage.width
    expect 0.0 <= house.rooftop().y <= ground.stage.height
  }
}

test "a straight street has its houses in order, and none overlap" {
  houses = street_of(each(2..=24), "Ada", Ground { stage: each(Stage.wide, Stage.tall), curl: 0.0 })
  for i in 1..houses.size {
    expect houses[i].doorstep.x - houses[i - 1].doorstep.x > width * houses[i].scale - 0.001
  }
}

test "a curled street has its houses evenly round the plaza" {
  houses = street_of(each(2..=24), "Ada", Ground { stage: :wide, curl: 1.0 })
  gap = (houses[0].doorstep - houses[houses.size - 1].doorstep).length()
  for i in 1..houses.size {
    expect (houses[i].doorstep - Point { x: 600.0, y: 380.0 }).length().is_near(195.0, 0.001)
    expect (houses[i].doorstep - houses[i - 1].doorstep).length().is_near(gap, 0.001)
  }
}

test "names stand on end only when they'd run into each other" {
  ground = Ground { stage: :wide, curl: 0.0 }
  expect labels(street_of(24, "Ada", ground), ground).all(label => label.angle == 0.0)
  expect labels(street_of(24, "Adalbert", ground), ground).all(label => label.angle != 0.0)
}

test "a name is nearest to its own roof, whether it lies level or stands on end" {
  ground = Ground { stage: each(Stage.wide, Stage.tall), curl: each(0.0, 1.0) }
  houses = street_of(each(1..=24), each("Ada", "Adalbert", "Bartholomew Smith"), ground)
  for label in labels(houses, ground) {
    // One that stands on end is measured from its foot.
    reach = if label.angle == 0.0 { 0.0 } else { text_width(label.text) * label.scale / 2.0 }
    half = Point.upward(label.angle).turned_right() * reach
    nearest = houses.min_by(house => {
      away = label.middle - house.rooftop()
      min((away - half).length(), (away + half).length())
    })

    expect nearest?.neighbor == label.neighbor
  }
}

test "long names stay in the picture" {
  ground = Ground { stage: each(Stage.wide, Stage.tall), curl: each(0.0, 1.0) }
  for label in labels(street_of(each(1..=24), "Bartholomew Smith", ground), ground) {
    half = Point.upward(label.angle).turned_right() * (text_width(label.text) * label.scale / 2.0)
    for end in [label.middle - half, label.middle + half] {
      expect 0.0 <= end.x <= ground.stage.width and 0.0 <= end.y <= ground.stage.height
    }
  }
}
