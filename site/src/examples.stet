// Streets to look at before entering your own.
import ./rules/favor_list
import ./rules/street { Street }

pub table Example | title: Str     | list: Str {
  lantern_lane    | "Lantern Lane" | lantern_lane
}

pub fn Example.street(self) -> Street {
  favor_list.add_to(Street(), @list) catch _ { panic("an example has a bad line") }
}

const lantern_lane = """
  Ada, Ben, 5
  Ben, Cleo, 3
  Cleo, Ada, 3
  Cleo, Dev, 3
  Ben, Dev, 3
  Dev, Elif, 6
  Elif, Dev, 4
  Cleo, Elif, 2
  Elif, Femi, 5
  Femi, Greta, 4
  Greta, Ada, 2
  Greta, Hugo, 4
  Femi, Hugo, 3
  Hugo, Cleo, 2
  Hugo, Ines, 6
  Ines, Greta, 4
  Dev, Ines, 3
  """

expect Example.lantern_lane.street().favors.size == 62
