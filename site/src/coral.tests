test "a first bud carries on its branch, and a second starts another" {
  var coral = Coral()
  coral.settle(:whip, Spot { x: 500, y: 1399 }, 0)
  coral.settle(:fan, Spot { x: 100, y: 1399 }, 0)
  coral.bud(1, Spot { x: 100, y: 1383 }, 1)
  coral.bud(2, Spot { x: 90, y: 1371 }, 2)
  coral.bud(2, Spot { x: 110, y: 1371 }, 3)
  coral.bud(4, Spot { x: 120, y: 1359 }, 4)
  expect coral.polyps.map(polyp => polyp.branch) == [0, 1, 1, 1, 4, 4]
  expect coral.polyps.map(polyp => polyp.foot) == [0, 1, 1, 1, 1, 1]
  expect coral.polyps.map(polyp => polyp.depth) == [0, 0, 1, 2, 2, 3]
  expect coral.polyps.map(polyp => polyp.species) == [:whip, :fan, :fan, :fan, :fan, :fan]
  expect coral.colony_count() == 2
}

test "there's room 14 mm from a polyp, and no nearer" {
  var coral = Coral()
  coral.settle(:fan, Spot { x: 100, y: 100 }, 0)
  expect coral.has_room_at(Spot { x: 114, y: 100 }) and coral.has_room_at(Spot { x: 90, y: 110 })
  expect not coral.has_room_at(Spot { x: 113, y: 100 })
  expect not coral.has_room_at(Spot { x: 91, y: 90 })
}
