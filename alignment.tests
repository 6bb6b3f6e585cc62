fn links_of(pairs: [(Size, Size)]) -> List<Link> { pairs.map(((from, to)) => Link { from, to }) }

test "a dry path waits for the wet one" {
  alignment = align([0, 64, 0], [0; 3], links_of([(0, 1), (0, 2), (1, 2)]))
  expect alignment == Alignment { arrivals: [0, 0, 64], delays: [0, 64, 0] }
}

test "latencies add up along a path, and across two mixes" {
  alignment = align([3, 4, 5, 2, 0], [0; 5], links_of([(0, 1), (1, 3), (2, 3), (2, 4), (3, 4)]))
  expect alignment == Alignment { arrivals: [0, 3, 0, 7, 9], delays: [0, 0, 2, 4, 0] }
}

test "paths that tie need no delay" {
  expect align([8, 8, 0], [0; 3], links_of([(0, 2), (1, 2)])).delays == [0, 0]
}

test "a floor delays the links into its node, and those that meet it later" {
  alignment = align([0, 1, 0], [0, 5, 2], links_of([(0, 1), (0, 2), (1, 2)]))
  expect alignment == Alignment { arrivals: [0, 5, 6], delays: [5, 6, 0] }
}

expect align([], [], []) == Alignment { arrivals: [], delays: [] }
