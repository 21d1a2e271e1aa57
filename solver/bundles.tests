import ./helpers { weighted }

// Nine edges lead from 0 to 1 and weigh 0 to 8. After the first of them, two lead back.
fn one_bundle() -> Puzzle {
  weighted(
    2,
    [(0, 1, 0), (1, 0, 4), (1, 0, 50)] + List.filled_by(8, at => (Size(0), Size(1), Size(at + 1))),
  )
}

test "many parallel edges become one arc, which is protected if one of them is" {
  var input = one_bundle()
  expect Bundled(input).whole == weighted(2, [(0, 1, 36), (1, 0, 4), (1, 0, 50)])
  input.items[5].is_protected = true
  expect Bundled(input).whole.items.map(item => item.is_protected) == [true, false, false]
}

test "a packed loop is split among a bundle's edges, and the next goes on from there" {
  input = one_bundle()
  bundled = Bundled(input)
  var splitter = Splitter(bundled), parts = List<PackedLoop>()
  for (back, amount) in [(1, 4), (2, 3)] {
    var left = PackedLoop { edges: [0, back], amount }
    while left.amount > 0 { parts.push(splitter.split_off(bundled, edit left)) }
  }

  expect parts.map(part => (part.edges, part.amount))
    == [([3, 1], 1), ([4, 1], 2), ([5, 1], 1), ([5, 2], 2), ([6, 2], 1)]
}
