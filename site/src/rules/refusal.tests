import ./favor { max_neighbors }
import ./names { max_name_length }
import ./period { max_beads, max_favors }

test "a refusal quotes the limit that's in force" {
  expect Refusal.long_name.message.contains(" {max_name_length} ")
  expect Refusal.no_house.message.contains(" {max_neighbors} ")
  expect Refusal.no_beads.message.contains(" {max_favors.with_commas()} ")
  expect Refusal.full_month.message.contains(" {max_beads} ")
  expect Refusal.full_undated.message.contains(" {max_beads} ")
}
