import ./groves { drawn }

// For the first stem in a row, the columns of the stems to mark and of those that are too young.
// Stems in a drawing reach seven squares, and on so narrow a plot they can only fall along it.
fn picked(row: Str) -> (List<Int>, List<Int>) {
  found = for_stem(Plan.new(drawn("{row}\n{".".repeat(row.size)}")), Spot { x: 0, y: 0 })
  (found.to_mark.map(spot => spot.x), found.too_young.map(spot => spot.x))
}

test "a lane's unmarked stems are picked as far as its tip, however close together they are" {
  expect picked("Xoo....oo.") == ([1, 2, 7], [])
  expect picked("XXo.......") == ([2], [])
}

test "a lane's stems that are below the cutting age aren't picked" {
  expect picked("Xyo.y.o...") == ([2, 6], [1, 4])
}

test "a lane with nothing to mark is refused, with the reason" {
  expect picked(each("..o.......", "=.o.......", "o.o.......", "X.........")) fails :not_blocked
  expect picked(each("X.o.", "X.o.#.....")) fails :no_lane
  expect picked("X......Xo.") fails :all_marked
  expect picked(each("X.y.......", "XXy.......")) fails :only_young
}
