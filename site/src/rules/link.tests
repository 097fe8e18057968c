import ./helpers { When, in_order, undated }
import ./lifting
import ./period { Period }

type Few = Int where 0 <= it < 6

test "a link gives back the same houses, days and necklaces" (
  entered: List<(Few, Few, Few, When)>,
  leaver: Few,
) {
  var shared = Street()
  for (giver, helped, extra, when) in entered {
    _ = shared.record("Zoë \"{giver}\"", "Zoë \"{helped}\"", extra + 1, day: when.day()) catch _ {
      continue
    }
  }

  shared.move_out(leaver)
  opened = read_street(write(shared)) else panic("the link was refused")
  expect opened.names.keys() == shared.names.keys() and opened.names == shared.names
  expect in_order(opened.favors) == in_order(shared.favors)
  expect lifting.lift_all(Period.all_time.beads(opened.favors)).necklaces
    == lifting.lift_all(Period.all_time.beads(shared.favors)).necklaces
}

fn forged(names: Str, strings: Str) -> Street? {
  read_street(codec.base64_url(`{"names":[` + names + `],"strings":[` + strings + "]}"))
}

test "a link is refused unless its street could have been typed in" {
  pair = `[0,"Ada"],[1,"Ben"]`
  expect forged(pair, "[0,1,999]") is not none
  expect forged(pair, "[0,1,999],[1,0,1]") is none
  expect forged(pair, "[0,0,1]") is none
  expect forged(pair, "[0,2,1]") is none
  expect forged(pair, "[0,1,-1]") is none
  expect forged(`[0,"Ada"],[1,"ADA"]`, "") is none
  expect forged(`[0," "]`, "") is none
  expect forged(`[24,"Ada"]`, "") is none
}

test "a link is refused if a name is one letter under thousands of accents" {
  expect forged("[0,\"A{"\u{301}".repeat(30_000)}\"]", "") is none
}

fn forged_days(days: Str) -> Street? {
  read_street(
    codec.base64_url(`{"names":[[0,"Ada"],[1,"Ben"]],"strings":[],"days":{` + days + "}}")
  )
}

test "a link is refused unless its days could have been typed in" {
  expect forged_days(`"2024-02-29":[[0,1,1]]`) is not none
  expect forged_days("\"{each("2026-02-29", "1999-12-31", "2100-01-01", "")}\":[[0,1,1]]") is none
}

// A link to the street that's already there is known by its text, and replaces nothing.
test "a street with no dates has the link that it had before there were any" {
  older = "eyJuYW1lcyI6W1swLCJBZGEiXSxbMSwiQmVuIl0sWzIsIkNsZW8iXV0sInN0cmluZ3MiOltbMCwxLDNdLFsxLDIs"
    + "MV0sWzIsMCwxXV19"
  opened = read_street(older) else panic("the link was refused")
  expect opened.favors == undated("ab ab ab bc ca") and write(opened) == older
}

test "a link is refused whole if it overfills a month, or the street" {
  expect forged_days(`"2026-03-01":[[0,1,999]],"2026-04-01":[[1,0,1]]`) is not none
  expect forged_days(`"2026-03-01":[[0,1,999]],"2026-03-31":[[1,0,1]]`) is none
  five_months = List.filled_by(5, i => "\"2026-0{i + 1}-10\":[[0,1,999]]").join(",")
  expect forged_days(five_months + `,"2026-06-10":[[0,1,5]]`) is not none
  expect forged_days(five_months + `,"2026-06-10":[[0,1,6]]`) is none
}
