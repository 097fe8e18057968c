import ./favor { Favor }

// Reads a shorthand in which "ab bc" says that neighbor 0 helped 1, and 1 helped 2.
pub fn favors(shorthand: Str) -> List<Favor> {
  shorthand.words()
    .list()
    .map(pair => Favor { helper: Int(pair[0] - 'a'), helped: Int(pair[1] - 'a') })
}

// With only five neighbors, generated favors often make loops.
pub type Few = Int where 0 <= it < 5

pub fn among_few(pairs: [(Few, Few)]) -> List<Favor> {
  pairs.map(((helper, helped)) => Favor { helper, helped })
}
