// Gives each necklace a place of its own in the sky.
import ./ground { Ground, Stage }
import ./point { Area, Point, blend }

const largest_hoop = 96.0

// The circle that a necklace's thread lies on.
pub data Hoop { center: Point, radius: F64 }

pub fn hoops(count: Size, pavement: Ground) -> List<Hoop> {
  (straight, round) = (above_roofs(count, pavement.stage), around_plaza(count, pavement.stage))
  List.filled_by(count, i => Hoop {
    center: straight[i].center.toward(round[i].center, pavement.curl),
    radius: blend(straight[i].radius, round[i].radius, pavement.curl),
  })
}

fn above_roofs(count: Size, stage: Stage) -> List<Hoop> {
  pack(count, Area {
    left: 20.0,
    top: 14.0,
    width: stage.width - 40.0,
    height: stage.height - 476.0,
  })
}

fn around_plaza(count: Size, stage: Stage) -> List<Hoop> {
  if stage == :tall {
    return pack(count, Area { left: 10.0, top: 10.0, width: 580.0, height: 270.0 })
  }

  side = Area { left: 10.0, top: 20.0, width: 186.0, height: stage.height - 70.0 }
  pack(count - count / 2, side) + pack(count / 2, Area { ..side, left: stage.width - 196.0 })
}

// Fills the area row by row, with however many rows make the hoops largest.
fn pack(count: Size, area: Area) -> List<Hoop> {
  rows =
    List.filled_by(count, i => i + 1).max_by(tried => cell_size(count, tried, area)) else return []
  radius = min(cell_size(count, rows, area) * 0.39, largest_hoop)
  columns = count.ceil_div(rows)
  (step_x, step_y) = (area.width / F64(columns), area.height / F64(rows))

  // With height to spare, every other hoop floats a little higher.
  bob = min((step_y - radius / 0.39) / 2.0, radius / 4.0)

  List.filled_by(count, i => {
    (row, column) = (i / columns, i % columns)
    missing = columns - min(columns, count - row * columns)
    x = area.left + (F64(column) + 0.5 + F64(missing) / 2.0) * step_x
    y = area.top + (F64(row) + 0.5) * step_y + (if column % 2 == 0 { bob } else { -bob })
    Hoop { center: Point { x, y }, radius }
  })
}

fn cell_size(count: Size, rows: Int, area: Area) -> F64 {
  min(area.width / F64(count.ceil_div(rows)), area.height / F64(rows))
}
