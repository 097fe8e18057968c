// Streets to look at before entering your own.
import ./rules/favor_list
import ./rules/street { Street }

pub table Example | title: Str     | list: Str {
  lantern_lane    | "Lantern Lane" | lantern_lane
  plum_court      | "Plum Court"   | plum_court
  harbor_row      | "Harbor Row"   | harbor_row
  winter_walk     | "Winter Walk"  | winter_walk
}

pub fn Example.street(self) -> Street {
  favor_list.add_to(Street(), @list) catch _ { panic("an example has a bad line") }
}

const lantern_lane = """
  Ada, Ben, 5
  Ben, Cleo, 3
  Cleo, Ada, 3
  Cleo, Dev, 3
  Ben, Dev, 3
  Dev, Elif, 6
  Elif, Dev, 4
  Cleo, Elif, 2
  Elif, Femi, 5
  Femi, Greta, 4
  Greta, Ada, 2
  Greta, Hugo, 4
  Femi, Hugo, 3
  Hugo, Cleo, 2
  Hugo, Ines, 6
  Ines, Greta, 4
  Dev, Ines, 3
  """

const plum_court = """
  Mina, Otto, 7
  Otto, Priya, 5
  Priya, Mina, 5
  """

const harbor_row = """
  Amir, Bea, 4
  Bea, Amir, 2
  Bea, Chen, 5
  Chen, Dara, 3
  Dara, Bea, 3
  Chen, Eli, 2
  Eli, Fay, 4
  Fay, Gus, 6
  Gus, Fay, 3
  Gus, Hana, 4
  Hana, Eli, 2
  Hana, Ivo, 3
  Ivo, Joy, 3
  Joy, Kofi, 5
  Kofi, Lena, 3
  Lena, Joy, 3
  Kofi, Max, 2
  Max, Noor, 5
  Noor, Max, 3
  Noor, Ivo, 1
  Noor, Amir, 1
  Dara, Gus, 3
  Lena, Fay, 2
  Eli, Kofi, 2
  Ivo, Chen, 1
  """

// Each month has a small loop of its own, but the longest takes the whole winter to close.
const winter_walk = """
  Nia, Omar, 3, 2025-11-08
  Omar, Nia, 2, 2025-11-15
  Omar, Pia, 3, 2025-11-22
  Sam, Tova, 2, 2025-11-29
  Pia, Raj, 4, 2025-12-06
  Raj, Sam, 2, 2025-12-13
  Sam, Pia, 2, 2025-12-20
  Uri, Nia, 1, 2025-12-31
  Raj, Tova, 3, 2026-01-10
  Tova, Uri, 5, 2026-01-17
  Uri, Tova, 2, 2026-01-24
  Nia, Omar, 2, 2026-02-07
  Uri, Nia, 3, 2026-02-14
  Nia, Sam, 1, 2026-02-21
  Sam, Uri, 1, 2026-02-28
  Omar, Raj, 2
  """

expect Example.all.map(example => example.street().names.size) == [9, 3, 14, 7]
