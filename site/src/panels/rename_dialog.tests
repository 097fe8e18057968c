import test_tabs { BrowserTab }
import ../helpers {
  bead_count, hang, misspelled, names, open_link_to, open_list, open_street, refusals, remove_in,
  rename_in, save_name, start_renaming, the_pair,
}

with test_tabs

test "a neighbor can be renamed, but not to another's name" {
  tab = open_street()
  rename_in(tab, "Ben", "ada")
  expect tab.is_visible(
    "Another neighbor has that name. To join the two, use “Merge into another neighbor”."
  )
  save_name(tab, "Benny")
  expect names(tab).starts_with("Ada Benny Cleo") and bead_count(tab) == 62
  tab.click("Undo")
  expect not tab.is_visible("New name")
}

test "renaming to a name that's taken is refused, and points to merging" {
  tab = open_list(misspelled)
  rename_in(tab, "Cloe", "cleo")
  expect refusals(tab) is [refusal] and refusal.contains("use “Merge into another neighbor”")
  expect names(tab) == "Ada Ben Cloe Cleo Dev"
}

test "a refusal stays while another name is typed" {
  tab = open_list(the_pair)
  rename_in(tab, "Ben", " ")
  tab.type("New name", "Benny")
  expect refusals(tab) == ["A neighbor needs a name."]
}

test "a renaming is dropped if another tab removes that neighbor" {
  tab = open_street()
  start_renaming(tab, "Ben")
  expect tab.is_visible("New name")
  remove_in(open_street(), "Ben")
  expect not tab.is_visible("New name")
}

fn half_rename_ada() -> BrowserTab {
  tab = open_list("Ada, Ben")
  start_renaming(tab, "Ada")
  tab.type("New name", "Adel")
  tab
}

test "a half-typed renaming stays open while another tab adds a neighbor" {
  tab = half_rename_ada()
  hang(open_street(), "Ben", "Cleo")
  expect tab.value("New name") == "Adel"
  tab.click("Save")
  expect names(tab) == "Adel Ben Cleo" and bead_count(tab) == 2
}

test "a renaming closes when its neighbor is removed, and a newcomer keeps his name" {
  (tab, other) = (half_rename_ada(), open_street())
  remove_in(other, "Ada")
  hang(other, "Dev", "Ben")
  expect not tab.is_visible("New name") and names(tab) == "Ben Dev"
}

// Streets that another tab might save meanwhile, and what each is called after the renaming.
fn other_save() -> (Str, Str?) {
  each(
    (`[0,"Ada"],[1,"Ben"]`, some("Adel Ben")),
    (`[0,"Ada"]`, some("Adel")),
    (`[0,"Ada"],[1,"Benny"]`, some("Adel Benny")),
    (`[2,"Cleo"],[0,"ADA"]`, some("Cleo Adel")),
    ("", none),
    (`[1,"Ben"]`, none),
    (`[0,"Dev"],[1,"Ben"]`, none),
    (`[0,"Ben"],[1,"Ada"]`, none),
  )
}

test "whatever another tab saves, a renaming falls on its own neighbor or on nobody" {
  set_time_limit(3m)
  (houses, renamed) = other_save()
  (save, is_heard) = (`{"favors":[],"names":[` + houses + "]}", each(true, false))
  tab = half_rename_ada()
  tab.store(:local, "street", save, is_heard: is_heard)
  expect tab.is_visible("New name") == (renamed is not none or not is_heard)

  if tab.is_visible("New name") { tab.click("Save") }
  expect not tab.is_visible("New name")
  match renamed {
    some(expected) => expect names(tab) == expected
    none => expect tab.stored(:local, "street") == save
  }
}

test "a renaming closes when another tab opens a street that has its own Ada" {
  tab = open_list("Ada, Ben, 2\nCleo, Ada")
  start_renaming(tab, "Ada")
  tab.type("New name", "Adele")
  _ = open_link_to("Ada, Uma, 7")
  expect not tab.is_visible("New name") and names(tab) == "Ada Uma"
}
