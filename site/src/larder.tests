import ./space { Spot }

// Polyps 0, 2 and 3 are a colony in that order, and polyp 1 is a stranger right beside them.
fn neighbors(savings: [Size; 4]) -> (Coral, Larder) {
  var coral = Coral(), larder = Larder()
  coral.settle(:fan, Spot { x: 100, y: 1399 }, 0)
  coral.settle(:fan, Spot { x: 114, y: 1399 }, 0)
  coral.bud(0, Spot { x: 100, y: 1383 }, 0)
  coral.bud(2, Spot { x: 100, y: 1367 }, 0)
  for saved in savings { larder.add_larva(saved) }

  (coral, larder)
}

fn shared(savings: [Size; 4]) -> List<Int> {
  var (coral, larder) = neighbors(savings)
  larder.share(coral)
  larder.savings
}

test "food spreads both ways along a branch, and never to the colony next door" {
  expect shared([1000, 0, 0, 0]) == [900, 0, 90, 10]
  expect shared([0, 0, 0, 1000]) == [0, 0, 100, 900]
  expect shared([0, 1000, 0, 0]) == [0, 1000, 0, 0]
}

test "two twigs of one fork share only by way of their parent" {
  var coral = Coral(), larder = Larder()
  coral.settle(:fan, Spot { x: 100, y: 1399 }, 0)
  coral.bud(0, Spot { x: 92, y: 1385 }, 0)
  coral.bud(0, Spot { x: 108, y: 1385 }, 0)
  for saved in [0, 0, 1000] { larder.add_larva(saved) }

  larder.share(coral)
  expect larder.savings == [100, 0, 900]
  larder.share(coral)
  expect larder.savings == [171, 10, 819]
}

test "a polyp lives on a fortieth of its savings, and pays for its own bud" {
  var (_, larder) = neighbors([4000, 0, 39, 80])
  larder.pay_upkeep()
  larder.add_bud(0, 700)
  expect larder.savings == [3200, 0, 39, 78, 0]
  expect (larder.received, larder.spent_on_living, larder.spent_on_buds) == (4119, 102, 700)
}
