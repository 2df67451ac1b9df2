import ./space { Spot }

// Polyps 0, 2 and 3 are a colony in that order, and polyp 1 is a stranger right beside them.
fn neighbors(savings: [Size; 4]) -> (Coral, Larder) {
  var coral = Coral(), larder = Larder()
  coral.settle(:fan, Spot { x: 100, y: 1399 }, 0)
  coral.settle(:fan, Spot { x: 114, y: 1399 }, 0)
  coral.bud(0, Spot { x: 100, y: 1383 }, 0)
  coral.bud(2, Spot { x: 100, y: 1367 }, 0)
  for saved in savings { larder.add_larva(saved) }

  (coral, larder)
}

fn shared(savings: [Size; 4]) -> List<Int> {
  var (coral, larder) = neighbors(savings)
  larder.share(coral)
  larder.savings
}

test "food spreads both ways along a branch, and never to the colony next door" {
  expect shared([1000, 0, 0, 0]) == [900, 0, 90, 10]
  expect shared([0, 0, 0, 1000]) == [0, 0, 100, 900]
  expect shared([0, 1000, 0, 0]) == [0, 1000, 0, 0]
}

test "two twigs of one fork share only by way of their parent" {
  var coral = Coral(), larder = Larder()
  coral.settle(:fan, Spot { x: 100, y: 1399 }, 0)
  coral.bud(0, Spot { x: 92, y: 1385 }, 0)
  coral.bud(0, Spot { x: 108, y: 1385 }, 0)
  for saved in [0, 0, 1000] { larder.add_larva(saved) }

  larder.share(coral)
  expect larder.savings == [100, 0, 900]
  larder.share(coral)
  expect larder.savings == [171, 10, 819]
}

test "a polyp lives on a fortieth of its savings, and pays for its own bud" {
  var (_, larder) = neighbors([4000, 0, 39, 80])
  larder.pay_upkeep()
  larder.add_bud(0, 700)
  expect larder.savings == [3200, 0, 39, 78, 0]
  expect (larder.received, larder.spent_on_living, larder.spent_on_buds) == (4119, 102, 700)
}

// A stem bends from its foot at (100, 1399) to `tip`, which has saved `saved` and is then cut.
// Returns what the others have, and what was cut away.
fn after_cutting(tip: Spot, saved: Size) -> (List<Int>, Int) {
  var coral = Coral(), larder = Larder()
  coral.settle(:fan, Spot { x: 100, y: 1399 }, 0)
  coral.bud(0, Spot { x: 107, y: 1385 }, 0)
  coral.bud(1, Spot { x: 119, y: 1372 }, 0)
  coral.bud(2, tip, 0)
  for crumbs in [10, 20, 30, saved] { larder.add_larva(crumbs) }

  larder.cut(coral, Piece(coral.polyps, 3))
  (larder.savings, larder.cut_away)
}

test "a polyp that's just 5 cm from a cut in a straight line gets a share, and none further does" {
  expect after_cutting(Spot { x: 130, y: 1359 }, 600) == ([210, 220, 230], 0)
  expect after_cutting(Spot { x: 131, y: 1359 }, 600) == ([10, 320, 330], 0)
}

test "a share is rounded down, even to nothing, and the odd crumbs are cut away" {
  tip = Spot { x: 130, y: 1359 }
  expect after_cutting(tip, 602) == ([210, 220, 230], 2)
  expect after_cutting(tip, 2) == ([10, 20, 30], 2)
  expect after_cutting(tip, 0) == ([10, 20, 30], 0)
}
