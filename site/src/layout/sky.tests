test "each necklace has room in the picture, with its charms clear of the others" {
  pavement = Ground { stage: each(Stage.wide, Stage.tall), curl: each(0.0, 1.0) }
  count = each(0, 1, 2, 3, 5, 7, 12, 40, 276)
  placed = hoops(count, pavement)
  expect placed.size == count
  for i, hoop in placed {
    reach = hoop.radius * 1.25
    expect reach <= hoop.center.x <= pavement.stage.width - reach
    expect reach <= hoop.center.y <= pavement.stage.height - reach
    expect placed[..i].all(
      other => (other.center - hoop.center).length() > reach + other.radius * 1.25
    )
  }
}
