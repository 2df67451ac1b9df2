import ./seabed { Seabed }

test "each colony is counted by itself" {
  var reef = Reef(Seabed.flat(1400))
  reef.settle(:fan, 300)
  reef.settle(:whip, 600)
  expect reef.bud(0, Spot { x: 290, y: 1385 }) and reef.bud(0, Spot { x: 314, y: 1390 })
  for _ in 0..70 { reef.tick([]) }

  reef.settle(:fan, 900)
  for _ in 0..55 { reef.tick([]) }

  expect colonies_of(reef)
      .map(it => (it.name(), it.age_in_years, it.polyps, it.branches, it.height))
    == [("Sea fan 1", 2, 3, 2, 14), ("Sea whip 1", 2, 1, 1, 0), ("Sea fan 2", 0, 1, 1, 0)]
}

test "a colony's recent catch is what its own polyps caught, and not what they've saved" {
  var reef = Reef(Seabed.flat(1400))
  reef.settle(:fan, 300)
  reef.settle(:whip, 600)
  expect reef.bud(0, Spot { x: 300, y: 1383 })
  for polyp in [0, 2, 2, 1] { reef.add_flake(reef.coral.polyps[polyp].spot.vector()) }

  reef.tick([:caught(0), :caught(2), :caught(2), :caught(1)])
  expect colonies_of(reef).map(it => it.recent_crumbs) == [3000, 1000]
}
