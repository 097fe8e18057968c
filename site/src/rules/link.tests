type Few = Int where 0 <= it < 6

test "a link gives back the same houses and the same necklaces" (
  entered: List<(Few, Few, Few)>,
  leaver: Few,
) {
  var shared = Street()
  for (giver, helped, extra) in entered {
    _ = shared.record("Zoë \"{giver}\"", "Zoë \"{helped}\"", extra + 1) catch _ { continue }
  }

  shared.move_out(leaver)
  opened = read_street(write(shared)) else panic("the link was refused")
  expect opened.names.keys() == shared.names.keys() and opened.names == shared.names
  expect opened.favors == shared.favors.sorted()
  expect lifting.lift_all(opened.favors).necklaces == lifting.lift_all(shared.favors).necklaces
}

fn forged(names: Str, strings: Str) -> Street? {
  read_street(codec.base64_url(`{"names":[` + names + `],"strings":[` + strings + "]}"))
}

test "a link is refused unless its street could have been typed in" {
  pair = `[0,"Ada"],[1,"Ben"]`
  expect forged(pair, "[0,1,999]") is not none
  expect forged(pair, "[0,1,999],[1,0,1]") is none
  expect forged(pair, "[0,0,1]") is none
  expect forged(pair, "[0,2,1]") is none
  expect forged(pair, "[0,1,-1]") is none
  expect forged(`[0,"Ada"],[1,"ADA"]`, "") is none
  expect forged(`[0," "]`, "") is none
  expect forged(`[24,"Ada"]`, "") is none
}

test "a link is refused if a name is one letter under thousands of accents" {
  expect forged("[0,\"A{"\u{301}".repeat(30_000)}\"]", "") is none
}
