// Why something is refused, in the words that the page shows.

// The street's reasons to refuse an entry or a correction.
pub table Refusal | message: Str {
  no_name         | "A neighbor needs a name."
  long_name       | "A name can have up to 20 characters."
  name_taken      | "Another neighbor has that name. To join the two, use “Merge into another neighbor”."
  moved_out       | "That neighbor no longer lives here."
  gone            | "Those favors are no longer here as they were."
  same_neighbor   | "A favor takes two different neighbors."
  same_house      | "A merge takes two different neighbors."
  favors_between  | "Nobody can help themselves, so first remove the favors between these two."
  bad_day         | "That date is unfinished, or isn’t on the calendar. Correct it, or empty it for no date."
  far_day         | "A date has to be from 2000 to 2099."
  no_house        | "The street has room for 24 neighbors."
  no_beads        | "The street has room for 5,000 favors."
  full_month      | "A month has room for 999 favors."
  full_undated    | "The street has room for 999 favors with no date."
}

// A refusal whose words depend on what was asked for.
pub data Problem { message: Text }
