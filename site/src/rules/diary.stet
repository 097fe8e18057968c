// Gathers the favors that share a day, a helper and whom they helped.
import ./favor { DatedFavor }

pub data Row { favor: DatedFavor, times: Int }

pub fn rows(favors: [DatedFavor]) -> List<Row> {
  claim every favor in favors { result.any(row => row.favor == favor) }
  claim every row in result { row.times == favors.count_of(row.favor) and row.times > 0 }
  claim every later in 0..result.size {
    every earlier in 0..later { comes_before(result[earlier].favor, result[later].favor) }
  }

  var counts = Map<DatedFavor, Int>()
  for i, favor in favors {
    invariant every other: DatedFavor { (counts.get(other) else 0) == favors[..i].count_of(other) }
    invariant every _, count in counts { count > 0 }

    counts.get_or_insert(favor, 0) += 1
  }

  counts.keys()
    .sorted_by(favor => (-favor.recency(), favor.helper, favor.helped))
    .map(favor => Row { favor, times: counts[favor] })
}

// Newest come first and undated last, then by the helper's turn and the helped's.
spec fn comes_before(one: DatedFavor, other: DatedFavor) -> Bool {
  one.is_later_than(other) or (one.day == other.day and one.bead() < other.bead())
}
